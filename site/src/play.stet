// The round that's being played.
import time
import ./aim
import ./flick { Flick }
import ./daily { of_the_day }
import ./gallery { Gallery }
import ./geometry { Pose }
import ./hints
import ./progress { Progress }
import ./records { Score }
import ./round { Round }
import ./saved
import ./slide { Slide }
import ./sound
import ./timing { animate }
import ./wording

pub type Stage = aiming | sliding | inspecting | over

// The day turns over at the player's own midnight.
pub fn todays_gallery() -> Gallery {
  date = time.date(Clock.now() + 1m * Window.utc_offset_minutes())
  of_the_day(date.year, date.month, date.day)
}

// A visit picks up the round that's kept, if it can.
pub var gallery =
  saved.kept_round?.gallery_to_open(todays_gallery()) else saved.records.place_in_tour()

// These follow the gallery and not the round, so that a flick doesn't work them out again.
pub live puzzle = @gallery.puzzle()
pub live bands = @puzzle.room.floor.black_bands()

// A flick counts here as soon as it's made.
pub var progress = match saved.kept_round {
  some(kept) if kept.is_half_played_in(@gallery) => kept
  else => Progress(@gallery)
}

pub var round = Round.after(@puzzle, @progress.flicks())

// A view that has this as its key starts afresh with each round.
pub var rounds_begun = 1

// The round takes a flick's outcome only once it has been shown. Until then, the tiles are here.
var sliding: List<Pose>? = none
var has_lion_left = false

// What the last flick did, or that it was taken back.
pub var news = news_of(@round, @progress)

fn news_of(after: Round, made: Progress) -> Text? {
  if made.is_retrying() { return wording.taken_back(after) }
  flicks = made.flicks()
  if flicks.is_empty() { return none }
  wording.news(Round.after(after.puzzle, flicks[..flicks.size - 1]), after)
}

pub live poses = @sliding else @round.poses
pub live sightings = List.filled_by(@round.poses.size, zebra => @round.sighting(zebra))

pub live stage: Stage = if @sliding is not none {
  :sliding
} else if @round.next_zebra() is not none {
  :aiming
} else if @has_lion_left {
  :over
} else {
  :inspecting
}

// The zebra that can be flicked now.
pub live waiting: Int? = if @stage == :aiming { @round.next_zebra() } else { none }

// Starts a new round, whatever is going on.
pub fn enter(chosen: Gallery) {
  launch.stop()
  aim.reset()
  hints.reset()
  saved.forget_round(@progress)
  @rounds_begun += 1
  @gallery = chosen
  @progress = Progress(chosen)
  @round = Round(@puzzle)
  @sliding = none
  @has_lion_left = false
  @news = none

  // On a small screen, the page has scrolled down to the last round's result.
  Window.scroll("html", 0, 0)
}

// Goes to a gallery. If a round is still being played there, it carries on.
pub fn go_to(chosen: Gallery) {
  if chosen.id != @gallery.id or @stage == :over { enter(chosen) }
}

pub action launch(flick: Flick) {
  skip if running

  var after = copy @round
  slide = after.flick(flick) else return
  @progress.add_flick(flick)

  // This is saved before anything is shown, since the player may leave at any moment.
  if Score.of_round(after) is some(score) {
    saved.keep_round(none)
    saved.note(@gallery.id, score)
  } else {
    saved.keep_round(@progress)
  }

  await show(slide)
  sound.landing(after.is_hidden(after.last_flicked()))
  @sliding = none
  @news = wording.news(@round, after)
  @round = after
}

fn show(slide: Slide) {
  sound.flick()
  var heard_until = 0.0
  await animate(slide.seconds(), seconds => {
    @sliding = slide.poses_at(seconds)
    if slide.bumps.first_where(bump => heard_until < bump.seconds <= seconds) is some(bump) {
      sound.bump(bump.speed)
    }

    heard_until = seconds
  })
}

pub fn spend_peek() {
  @progress.add_peek(@gallery)
  saved.keep_round(@progress)
}

pub live can_take_back = @stage != :sliding and @progress.can_take_back(@round)

// A score that the flick saved is left on the record, since a take-back costs no stars.
pub fn take_back() {
  if not @can_take_back { return }
  flick = @progress.take_back(edit @round)
  saved.keep_round(@progress)
  aim.set(flick)
  @news = wording.taken_back(@round)
}

pub fn inspect() { @round.inspect() }

// Ends the lion's visit. If that's cut short, the inspections that are left are still made.
pub fn finish() {
  if @stage != :inspecting { return }
  @round.finish()
  @has_lion_left = true
}
