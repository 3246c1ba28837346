// The dialog that explains the game.
import widgets/shortcuts
import ./keys
import ./placard { Placard }

pub view Help(on.close) {
  <Placard title="How to play" on.close={on.close()}>
    <p>
      "A lion is coming to inspect the gallery. Flick each zebra so that it stops with its stripes "
      "carrying on the floor's. Every coat was copied from somewhere on this floor, so there's "
      "always a perfect spot, but anywhere that looks right will do."
    </p>
    <div class="topics">
      <div>
        <h3>"Flicking"</h3>
        <ul>
          <li>
            <strong>"Drag the ghost"</strong>
            ", or press on the floor, to set the direction and the strength."
          </li>
          <li>
            <strong>"Turn its ring"</strong>
            ", or the mouse's wheel, to set the spin. Then press Flick."
          </li>
          <li><strong>"Or pull the zebra back"</strong> " and let go, to flick it at once."</li>
          <li>
            "A zebra can nudge an earlier one into hiding, or out of it. The ghosts show where each would stop, and except at Closing Time, a label says how well the nudged one would be hidden."
          </li>
          <li>
            <strong>"Take back"</strong>
            " undoes your latest flick and lines it up again, so that you can correct it. You have one in each round, and it costs no stars. Even the herd's last flick can be taken back, until the lion makes its first inspection."
          </li>
        </ul>
        <h3>"Sleepers"</h3>
        <ul>
          <li>
            "In the tour's last three galleries, some zebras are already asleep on the floor. They can't be flicked, but the lion judges them too, so nudge each one onto its violet chalk. The chalk goes once that sleeper is hidden well enough."
          </li>
          <li>
            "When a nudging zebra's own spot is chalked, a blue mark shows where to put the ring and its knob, if that would still hide both. Turn the knob the short way round."
          </li>
        </ul>
        <h3>"The lion"</h3>
        <ul>
          <li>
            "It looks only along outlines, for places where black meets white. Those get thick red marks. It can't see under a bench."
          </li>
          <li>
            "It makes exactly three inspections, worst first. Each one that it's fooled by earns you a star."
          </li>
        </ul>
      </div>
      <div>
        <h3>"Keys"</h3>
        <shortcuts.Sheet commands={keys.commands}/>
        <p class="muted">"Hold Shift for larger steps."</p>
      </div>
    </div>
  </Placard>
}
