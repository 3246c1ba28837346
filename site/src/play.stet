// The round that's being played.
import ./flick { Flick }
import ./gallery { tour }
import ./geometry { Pose }
import ./round { Round }
import ./timing { animate }

pub var gallery = tour[0]
pub var round = Round(tour[0].puzzle())

// The round takes a flick's outcome only once it has been shown. Until then, the tiles are here.
var sliding: List<Pose>? = none

// These follow the gallery and not the round, so that a flick doesn't work them out again.
pub live puzzle = @gallery.puzzle()
pub live bands = @puzzle.room.floor.black_bands()

pub live poses = @sliding else @round.poses
pub live is_sliding = @sliding is not none
pub live sightings = List.filled_by(@round.poses.size, zebra => @round.sighting(zebra))

// The zebra that can be flicked now.
pub live waiting: Int? = if @is_sliding { none } else { @round.next_zebra() }

pub action launch(flick: Flick) {
  skip if running

  var after = copy @round
  slide = after.flick(flick) else return
  await animate(slide.seconds(), seconds => @sliding = slide.poses_at(seconds))
  @sliding = none
  @round = after
}
