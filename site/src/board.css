.board {
  position: relative;
  container-type: inline-size;
  border-radius: 12px;
  overflow: hidden;
  box-shadow: 0 18px 50px rgb(0 0 0 / 0.55);
  user-select: none;
}
.board > svg { display: block; width: 100%; height: auto }
#room { position: absolute; inset: 0; will-change: transform }
#room.aiming { cursor: crosshair; touch-action: none }
#room.dragging, #room.dragging :global(*) { cursor: grabbing }
