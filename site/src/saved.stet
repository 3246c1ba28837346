// What's kept in the browser between visits.
import storage
import ./progress { Progress }
import ./records { Records, Score, read_saved }

const round_key = "hide-the-zebra.round"

live slot = storage.slot("hide-the-zebra.records", Records(), from_text: read_saved)
live keeping = storage.slot<Progress?>(round_key, none)
live muting = storage.slot("hide-the-zebra.muted", false)

pub live records = @slot.value
pub live kept_round = @keeping.value
pub live is_muted = @muting.value

pub fn note(id: Str, score: Score) { @slot.change(it => it.note(id, score)) }
pub fn toggle_sound() { @muting.set(not @is_muted) }

// Replaces the round that's kept, whichever tab it came from.
pub fn keep_round(progress: Progress?) {
  @keeping.set(progress)

  // If there's no room, what was kept before has to go, or a reload would give a move back.
  if @keeping.has_failed { _ = Storage.set(:local, round_key, none) }
}

// Another tab's round is left alone.
pub fn forget_round(progress: Progress) {
  @keeping.read_again()
  if @keeping.value == progress { keep_round(none) }
}
