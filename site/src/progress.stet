// What the player has done in a round. A flick always ends the same way, so this is all that it
// takes to pick the round up again.
import json { Json }
import ./flick { Direction, Flick, Spin, Strength }
import ./gallery { Gallery }
import ./tour { tour }
import ./round { Puzzle, Round, Turn }

// A Flick's fields have defaults, so one that had lost a field in storage would be read as another.
type Aim = (Direction, Strength, Spin)

// `peeked` has the turns in which a hiding spot was paid for, and `taken_back` the turn whose flick
// was undone.
pub type Progress {
  pub readonly gallery_id: Text,
  aims: List<Aim>,
  pub readonly peeked: List<Turn>,
  taken_back: Turn? = none,
}
  // A zebra is peeked for just once, in its own turn. A take-back can put that turn ahead again.
  claim every i, turn in @peeked {
    0 <= turn
      and (turn <= Turn(@aims.size) or @taken_back == turn - 1)
      and (i == 0 or @peeked[i - 1] < turn)
  }
  claim if @taken_back is some(turn) { 0 <= turn <= Turn(@aims.size) }

pub Progress is Json

// So a reload gives back no flick, peek or take-back.
pub proof fn it_reads_back(progress: Progress) {
  claim json.try_decode<Progress>(json.encode(progress)) == progress
}

pub fn Progress.new(gallery: Gallery) -> Progress {
  claim result.take_backs_left() == 1

  Progress { gallery_id: gallery.id, aims: [], peeked: [] }
}

pub fn Progress.flicks(self) -> List<Flick> {
  @aims.map(((direction, strength, spin)) => Flick { direction, strength, spin })
}

// The turn of the zebra that's up.
fn Progress.turn(self) -> Turn { Turn(@aims.size) }

pub fn Progress.add_flick(edit self, flick: Flick) {
  claim @flicks() == old @flicks() + [flick]
  claim @gallery_id == old @gallery_id and @peeked == old @peeked
  claim @take_backs_left() == old @take_backs_left()

  // No flick but the last can keep the round from being picked up.
  claim every gallery: Gallery {
    if gallery.id == @gallery_id
        and @flicks().size < gallery.flick_count()
        and @peeked.size <= gallery.peeks {
      @is_half_played_in(gallery)
    }
  }

  @aims.push((flick.direction, flick.strength, flick.spin))
}

// Whether the next zebra's hiding spot is chalked on the floor.
pub fn Progress.has_chalk(self, gallery: Gallery) -> Bool {
  gallery.guide.chalks_every_spot or @peeked.has(@turn())
}

// Whether the gallery has a zebra for the next turn, and for each turn that has a peek.
fn Progress.has_turns_in(self, gallery: Gallery) -> Bool {
  gallery.has_turn(@turn()) and @peeked.all(turn => gallery.has_turn(turn))
}

pub fn Progress.can_peek(self, gallery: Gallery) -> Bool {
  @has_turns_in(gallery) and not @has_chalk(gallery) and @peeked.size < gallery.peeks
}

pub fn Progress.add_peek(edit self, gallery: Gallery) {
  require @can_peek(gallery)

  // The turns stay in order, so this one goes last unless the next was peeked in before a
  // take-back.
  claim if old @peeked.has(@turn() + 1) {
    @peeked == (old @peeked)[..@peeked.size - 2] + [@turn(), @turn() + 1]
  } else {
    @peeked == old @peeked + [@turn()]
  }

  claim @gallery_id == old @gallery_id and @flicks() == old @flicks()
  claim @take_backs_left() == old @take_backs_left()

  // No peek that's allowed can keep the round from being picked up.
  claim if @gallery_id == gallery.id { @is_half_played_in(gallery) }

  turn = @turn()
  @peeked.insert(@peeked.find(turn + 1) else @peeked.size, turn)
}

pub fn Progress.take_backs_left(self) -> Int {
  if @taken_back is none { 1 } else { 0 }
}

// Whether the zebra that's up is the one whose flick was taken back.
pub fn Progress.is_retrying(self) -> Bool { @taken_back == @turn() }

// A round has exactly three inspections, so the first of them makes its last flick final.
pub fn Progress.can_take_back(self, round: Round) -> Bool {
  @take_backs_left() > 0 and @aims.size > 0 and round.inspected.is_empty()
}

// Undoes the latest flick, here and in the round that these flicks made, and returns it.
pub fn Progress.take_back(edit self, edit round: Round) -> Flick {
  require @can_take_back(round)

  claim old @flicks() == @flicks() + [result]
  claim @gallery_id == old @gallery_id and @peeked == old @peeked

  // It needs the round's one take-back, and spends it.
  claim old @take_backs_left() == 1 and @take_backs_left() == 0

  // No inspection is ever taken back.
  claim round.inspected == old round.inspected

  // The round can be picked up afterward, even if that was its only flick, or its last.
  claim every gallery: Gallery {
    if gallery.id == @gallery_id
        and old @flicks().size <= gallery.flick_count()
        and @peeked.size <= gallery.peeks
        and @peeked.all(turn => Int(turn) < gallery.flick_count()) {
      @is_half_played_in(gallery)
    }
  }

  turn = @turn() - 1
  flick = @flicks()[Int(turn)]
  @aims.truncate(Int(turn))
  @taken_back = turn
  round = Round.after(round.puzzle, @flicks())
  flick
}

data Retry { before: Round, first: Round, undone: Round, lined_up: Flick, second: Round }

// Makes a flick after these, takes it back, and makes the one that's then lined up. Only the claims
// below call this.
fn retry(puzzle: Puzzle, take progress: Progress, flick: Flick) -> Retry? {
  before = Round.after(puzzle, progress.flicks())
  var first = copy before
  _ = try first.flick(flick)
  progress.add_flick(flick)
  if not progress.can_take_back(first) { return none }
  var undone = copy first
  lined_up = progress.take_back(edit undone)
  var second = copy undone
  _ = second.flick(lined_up)
  Retry { before, first, undone, lined_up, second }
}

pub proof fn a_take_back_is_exact(puzzle: Puzzle, progress: Progress, flick: Flick) {
  require progress.flicks().size < puzzle.perfect_flicks.size

  // Any flick can be taken back, the last included, unless another has been.
  claim if retry(puzzle, progress, flick) returns tried {
    (tried is none) == (progress.take_backs_left() == 0)
  }

  claim if retry(puzzle, progress, flick) returns some(it) {
    identical(it.undone, it.before) and it.lined_up == flick and identical(it.second, it.first)
  }
}

pub fn Progress.is_half_played_in(self, gallery: Gallery) -> Bool {
  @gallery_id == gallery.id
    and (@aims.size > 0 or @peeked.size > 0 or @taken_back is not none)
    and @has_turns_in(gallery)
    and @peeked.size <= gallery.peeks
}

// Returns the gallery in which a visit can pick this round up.
pub fn Progress.gallery_to_open(self, today: Gallery) -> Gallery? {
  claim match result {
    some(gallery) => @is_half_played_in(gallery)
      and (gallery.id == today.id or tour.any(stop => stop.id == gallery.id))
    none => not @is_half_played_in(today) and not tour.any(stop => @is_half_played_in(stop))
  }

  // It never opens with no zebra to flick, or with a peek that the gallery doesn't allow.
  claim if result is some(gallery) {
    gallery.id == @gallery_id
      and @flicks().size < gallery.flick_count()
      and @peeked.size <= gallery.peeks
  }

  (tour + [today]).first_where(gallery => @is_half_played_in(gallery))
}
