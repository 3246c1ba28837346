// What's kept in the browser between visits.
import storage
import ./records { Records, Score, read_saved }

live slot = storage.slot("hide-the-zebra.records", Records(), from_text: read_saved)
live muting = storage.slot("hide-the-zebra.muted", false)

pub live records = @slot.value
pub live is_muted = @muting.value

pub fn note(id: Str, score: Score) { @slot.change(it => it.note(id, score)) }
pub fn toggle_sound() { @muting.set(not @is_muted) }
