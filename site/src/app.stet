// Hide the Zebra. README.md says how the files fit together.
import icons { Icon }
import widgets/tooltips { Tooltips }
import ./board { Board }
import ./caption { Caption }
import ./controls { Controls }
import ./help { Help }
import ./herd { Roster }
import ./keys
import ./picker { Picker }
import ./play
import ./report { Report }
import ./saved
import ./wheel

type Popup = galleries | help

var popup: Popup? = none

view Page() {
  <div class="game dark" on.keydown={keys.press(event)} on.wheel={wheel.turn_over_page(event)}>
    <header>
      <h1>"Hide the " <span class="striped">"Zebra"</span></h1>
      <hgroup>
        <h2>{play.gallery.title}</h2>
        <p>{play.gallery.motto}</p>
      </hgroup>
      <Tools/>
    </header>
    <main>
      <div class="stage">
        <Board/>
        <Caption/>
      </div>
      <aside>
        // The controls stay through the lion's visit, so that Take back stays where it was.
        if play.stage != :over { <Controls/> }
        if play.stage is :inspecting | :over { <Report on.browse={@popup = :galleries}/> }
        <Roster/>
      </aside>
    </main>
    <Tooltips/>
    if @popup == :galleries { <Picker on.close={@popup = none}/> }
    if @popup == :help { <Help on.close={@popup = none}/> }
  </div>
}

view Tools() {
  <div class="tools">
    <button aria-label="Galleries" on.click={@popup = :galleries}>
      <Icon name={icons.layout_grid}/>
      <span class="wide-only">"Galleries"</span>
    </button>
    <Tool label="Start over" on.press={play.enter(play.gallery)}>
      <Icon name={icons.rotate_ccw}/>
    </Tool>
    <Tool
      label={if saved.is_muted { "Turn the sound on" } else { "Turn the sound off" }}
      on.press={saved.toggle_sound()}
    >
      <Icon name={if saved.is_muted { icons.volume_x } else { icons.volume_2 }}/>
    </Tool>
    <Tool label="How to play" on.press={@popup = :help}><Icon name={icons.circle_help}/></Tool>
  </div>
}

view Tool(label: Str, children: view(), on.press) {
  <button class="ghost icon" aria-label={label} data-tip={label} on.click={on.press()}>
    children()
  </button>
}
