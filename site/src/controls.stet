// The panel in which a flick is tuned and let go.
import icons { Icon }
import ./aim
import ./flick { Flick, most_direction, most_spin, most_strength }
import ./geometry { Area }
import ./hints
import ./play
import ./scenery
import ./slider { Slider }
import ./svg
import ./tile
import ./timing { countdown }
import ./wording
import ./zebra_art { Coat, Edge, Eye }

pub view Controls() {
  <section class="controls" class.covered={play.stage == :inspecting} aria-label="The flick">
    <CloseUp/>
    <fieldset disabled={play.waiting is none}>
      <Slider
        label="Direction"
        reading={wording.direction(aim.flick)}
        amount={aim.flick.direction}
        least={-most_direction}
        most={most_direction}
        on.slide={aim.set(Flick { ..aim.flick, direction: value })}
      />
      <Slider
        label="Strength"
        reading={wording.strength(aim.flick)}
        amount={aim.flick.strength}
        least={0}
        most={most_strength}
        on.slide={aim.set(Flick { ..aim.flick, strength: value })}
      />
      <Slider
        label="Spin"
        reading={wording.spin(aim.flick)}
        amount={aim.flick.spin}
        least={-most_spin}
        most={most_spin}
        on.slide={aim.set(Flick { ..aim.flick, spin: value })}
      />
    </fieldset>
    <div class="buttons">
      // These are never really disabled, since a button that is loses the keyboard's focus.
      <button class="primary" aria-disabled={play.waiting is none} on.click={aim.release()}>
        "Flick"
      </button>
      if play.gallery.peeks > 0 {
        <button aria-disabled={not hints.can_peek} on.click={hints.peek()}>
          <Icon name={icons.eye}/>
          "Peek ({hints.peeks_left} left)"
        </button>
      }
      <TakeBack/>
    </div>
  </section>
}

// While this runs, Take back also takes the presses that stray just off it.
live double_tap = countdown(600ms)

view TakeBack() {
  <button
    class="take-back"
    class.just-tapped={@double_tap.is_running}
    aria-disabled={not play.can_take_back}
    on.pointerdown={@double_tap.start()}
    on.click={
      @double_tap.start()
      play.take_back()
    }
  >
    "Take back ({play.progress.take_backs_left()} left)"
  </button>
}

// Shows the ghost without its outline, as the lion would see it, and follows it as it slides.
view CloseUp() {
  live zebra = play.round.next_zebra() else (play.puzzle.herd.size - 1)
  live pose = play.poses.get(@zebra) else aim.ghost
  live shows_floor = play.gallery.guide.has_previews or play.waiting is none

  <svg
    class="close-up"
    viewBox={svg.view_box(Area.around(@pose.position, tile.reach))}
    role="img"
    aria-label="A close-up of the zebra"
  >
    if @shows_floor {
      <use href="#floor"/>
      <scenery.Walls thickness={tile.reach}/>
    }
    <g transform={svg.placed_at(@pose)}>
      <Coat zebra={@zebra}/>
      if not @shows_floor { <Edge ink={:dark}/> }
      <Eye/>
    </g>
    if @shows_floor { <scenery.Furniture room={play.puzzle.room}/> }
  </svg>
}
