// A room of the gallery, and the coats that are copied from its floor.
import ./floor { Floor, Shade }
import ./geometry { Area, Disc, Pose, Vector }

// Tiles slide under a bench, which hides what's beneath it, and bounce off a planter.
pub data Room { floor: Floor, benches: List<Area> = [], planters: List<Disc> = [] }

pub fn Room.is_in_view(self, point: Vector) -> Bool { not @benches.any(bench => bench.has(point)) }

// A coat has no pattern of its own. It's whatever the floor shows under a tile that lies at `home`.
pub fn Room.coat_at(self, home: Pose, point: Vector) -> Shade { @floor.shade_at(home.place(point)) }
