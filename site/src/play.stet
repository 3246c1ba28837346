// The round that's being played.
import ./gallery { tour }
import ./round { Round }

pub var gallery = tour[0]
pub var round = Round(tour[0].puzzle())

// These follow the gallery and not the round, so that a flick doesn't work them out again.
pub live puzzle = @gallery.puzzle()
pub live bands = @puzzle.room.floor.black_bands()
