// What's kept in the browser between visits.
import storage
import ./records { Records, Score }

live slot = storage.slot("hide-the-zebra.records", Records {})

pub live records = @slot.value

pub fn note(id: Str, score: Score) { @slot.change(it => it.note(id, score)) }
