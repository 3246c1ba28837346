.white { fill: var(--white-band) }
.black { fill: var(--black-band); fill-rule: evenodd }

.wall { fill: none; stroke: #5d3b27 }
.skirting { fill: none; stroke: #c9974f; stroke-width: 6 }
.shadow { fill: rgb(30 16 8 / 0.4) }

.bench { fill: #4a2c1c }
.cushion { fill: #23706b; stroke: #3b948c; stroke-width: 2 }
.crease { stroke: #195650; stroke-width: 1.5; stroke-linecap: round }
.stud { fill: #e0b565 }

.pot { fill: #b9592f; stroke: #dd8352; stroke-width: 6 }
.soil { fill: #3a2417 }
.frond { fill: #3d8a45; stroke: #235c2d; stroke-width: 1.2; stroke-linejoin: round }
.frond.young { fill: #7cc05a }
