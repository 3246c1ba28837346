// Hide the Zebra. README.md says how the files fit together.
import icons { Icon }
import ./board { Board }
import ./caption { Caption }
import ./controls { Controls }
import ./herd { Roster }
import ./keys
import ./picker { Picker }
import ./play
import ./report { Report }

view Page() {
  var is_picking = false

  <div class="game dark" on.keydown={keys.press(event)}>
    <header>
      <h1>"Hide the " <span class="striped">"Zebra"</span></h1>
      <hgroup>
        <h2>{play.gallery.title}</h2>
        <p>{play.gallery.motto}</p>
      </hgroup>
      <div class="tools">
        <button aria-label="Galleries" on.click={@is_picking = true}>
          <Icon name={icons.layout_grid}/>
          <span class="wide-only">"Galleries"</span>
        </button>
        <button
          class="ghost icon"
          aria-label="Start over"
          title="Start over"
          on.click={play.enter(play.gallery)}
        >
          <Icon name={icons.rotate_ccw}/>
        </button>
      </div>
    </header>
    <main>
      <div class="stage">
        <Board/>
        <Caption/>
      </div>
      <aside>
        if play.stage is :aiming | :sliding {
          <Controls/>
        } else {
          <Report on.browse={@is_picking = true}/>
        }
        <Roster/>
      </aside>
    </main>
    if @is_picking { <Picker on.close={@is_picking = false}/> }
  </div>
}
