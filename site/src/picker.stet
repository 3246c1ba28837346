// The dialog in which a gallery is chosen.
import ./floor { bounds }
import ./gallery { Gallery }
import ./tour { tour }
import ./placard { Placard }
import ./play
import ./report { Stars }
import ./saved
import ./scenery
import ./svg

pub view Picker(on.close) {
  var today = play.todays_gallery()

  <Placard title="Galleries" on.close={on.close()}>
    <ul class="picker">
      for gallery in tour + [@today] {
        <li>
          <Card
            gallery={gallery}
            on.choose={
              play.go_to(gallery)
              on.close()
            }
          />
        </li>
      }
    </ul>
  </Placard>
}

view Card(gallery: Gallery, on.choose) {
  live room = gallery.room()
  live is_current = gallery.id == play.gallery.id

  <button class="plain" aria-current={@is_current} autofocus={@is_current} on.click={on.choose()}>
    <svg
      class="plan"
      viewBox={svg.view_box(bounds)}
      preserveAspectRatio="xMidYMid slice"
      aria-hidden="true"
    >
      <scenery.Floor bands={@room.floor.black_bands()}/>
      <scenery.Furniture room={@room}/>
    </svg>
    <strong>{gallery.title}</strong>
    if not gallery.sleepers.is_empty() {
      <small class="sleepers">"{gallery.sleepers.size} asleep"</small>
    }
    <span class="best">
      <Stars count={saved.records.stars_in(gallery.id)}/>
      <small>
        if saved.records.best_in(gallery.id) is some(best) {
          "{best.percent_hidden}% hidden"
        } else {
          "{gallery.zebras} zebras"
        }
      </small>
    </span>
  </button>
}
