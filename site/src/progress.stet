// What the player has done in a round. A flick always ends the same way, so this is all that it
// takes to pick the round up again.
import json { Json }
import ./flick { Direction, Flick, Spin, Strength }
import ./gallery { Gallery, tour }

// A Flick's fields have defaults, so one that had lost a field in storage would be read as another.
type Aim = (Direction, Strength, Spin)

// `peeked` has the turns in which a hiding spot was paid for. A sleeper has no turn.
pub type Progress { pub readonly gallery_id: Text, aims: List<Aim>, pub readonly peeked: List<Int> }
  // A zebra is peeked for just once, in its own turn.
  claim every i, turn in @peeked {
    0 <= turn <= @aims.size and (i == 0 or @peeked[i - 1] < turn)
  }

pub Progress is Json

pub fn Progress.new(gallery: Gallery) -> Progress {
  Progress { gallery_id: gallery.id, aims: [], peeked: [] }
}

pub fn Progress.flicks(self) -> List<Flick> {
  @aims.map(((direction, strength, spin)) => Flick { direction, strength, spin })
}

pub fn Progress.add_flick(edit self, flick: Flick) {
  claim @flicks() == old @flicks() + [flick]
  claim @gallery_id == old @gallery_id and @peeked == old @peeked

  // No flick but the last can keep the round from being picked up.
  claim every gallery: Gallery {
    if gallery.id == @gallery_id
        and @flicks().size < gallery.flick_count()
        and @peeked.size <= gallery.peeks {
      @is_half_played_in(gallery)
    }
  }

  @aims.push((flick.direction, flick.strength, flick.spin))
}

// Whether the next zebra's hiding spot is chalked on the floor.
pub fn Progress.has_chalk(self, gallery: Gallery) -> Bool {
  gallery.guide == :chalk or @peeked.has(@aims.size)
}

pub fn Progress.can_peek(self, gallery: Gallery) -> Bool {
  @aims.size < gallery.flick_count() and not @has_chalk(gallery) and @peeked.size < gallery.peeks
}

pub fn Progress.add_peek(edit self, gallery: Gallery) {
  require @can_peek(gallery)

  claim @peeked == old @peeked + [@aims.size]
  claim @gallery_id == old @gallery_id and @flicks() == old @flicks()

  // No peek that's allowed can keep the round from being picked up.
  claim if @gallery_id == gallery.id { @is_half_played_in(gallery) }

  @peeked.push(@aims.size)
}

pub fn Progress.is_half_played_in(self, gallery: Gallery) -> Bool {
  @gallery_id == gallery.id
    and (@aims.size > 0 or @peeked.size > 0)
    and @aims.size < gallery.flick_count()
    and @peeked.size <= gallery.peeks
}

// Returns the gallery in which a visit can pick this round up.
pub fn Progress.gallery_to_open(self, today: Gallery) -> Gallery? {
  claim match result {
    some(gallery) => @is_half_played_in(gallery)
      and (gallery.id == today.id or tour.any(stop => stop.id == gallery.id))
    none => not @is_half_played_in(today) and not tour.any(stop => @is_half_played_in(stop))
  }

  // It never opens with no zebra to flick, or with a peek that the gallery doesn't allow.
  claim if result is some(gallery) {
    gallery.id == @gallery_id
      and @flicks().size < gallery.flick_count()
      and @peeked.size <= gallery.peeks
  }

  (tour + [today]).first_where(gallery => @is_half_played_in(gallery))
}
