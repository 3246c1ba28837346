// The help that a player can ask for: a peek at a hiding spot, and afterward a look at them all.
import ./flick { Flick }
import ./nudge
import ./play
import ./timing { animate, eased }

pub live peeks_left = play.gallery.peeks - play.progress.peeked.size

// Whether the waiting zebra's hiding spot is chalked on the floor.
pub live is_chalked = play.waiting is not none and play.progress.has_chalk(play.gallery)

// These zebras have their spots chalked. A sleeper's is free.
pub live chalked_zebras: List<Int> = match play.waiting {
  some(zebra) if @is_chalked => @exposed_sleepers + [zebra]
  some(_) => @exposed_sleepers
  none => []
}

// Chalk would paint over a sleeper that has been nudged home.
live exposed_sleepers = List
  .filled_by(play.puzzle.sleepers.size, zebra => zebra)
  .filter(zebra => not play.round.is_hidden(zebra))

// The flick that has a mark for the ring.
pub live marked: Flick? = if @is_chalked { nudge.to_mark(play.round) } else { none }

pub live can_peek = play.waiting is not none and play.progress.can_peek(play.gallery)

pub fn peek() {
  if @can_peek { play.spend_peek() }
}

pub var shows_spots = false

// How far the zebras have glided from where they stopped to their perfect spots, from 0 to 1.
pub var glide = 0.0

pub action toggle_spots() {
  restart if running

  @shows_spots = not @shows_spots
  (from, to) = (@glide, if @shows_spots { 1.0 } else { 0.0 })
  await animate(1.0, seconds => @glide = from + (to - from) * eased(seconds))
}

pub fn reset() {
  toggle_spots.stop()
  @shows_spots = false
  @glide = 0.0
}
