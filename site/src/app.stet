// Hide the Zebra. README.md says how the files fit together.
import ./board { Board }
import ./caption { Caption }
import ./controls { Controls }
import ./herd { Roster }
import ./keys
import ./play
import ./report { Report }

view Page() {
  <div class="game dark" on.keydown={keys.press(event)}>
    <header>
      <h1>"Hide the " <span class="striped">"Zebra"</span></h1>
      <hgroup>
        <h2>{play.gallery.title}</h2>
        <p>{play.gallery.motto}</p>
      </hgroup>
    </header>
    <main>
      <div class="stage">
        <Board/>
        <Caption/>
      </div>
      <aside>
        if play.stage is :aiming | :sliding { <Controls/> } else { <Report/> }
        <Roster/>
      </aside>
    </main>
  </div>
}
