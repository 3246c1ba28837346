// Where the labels go. The board is cut into rows, and each label has a row to itself, so that they
// can't overlap however wide they are.
import ./geometry { Area }

// On the smallest board, a row is just tall enough for a label that can be read.
pub const count = 10

pub type Row = Int where 0 <= it < count

// A label tries to be this far from the middle of its ghost, which leaves the ghost in view.
const clearance = 125.0

// In a crowd, it covers a ghost rather than stray further than this.
const leash = 200.0

fn middle_of(row: Int, board: Area) -> F64 {
  board.top + (F64(row) + 0.5) * board.height() / F64(count)
}

// Returns a row for each ghost, given how far down the board they and the waiting zebra's ghost
// are. That one is judged by eye, so a label goes on the side that's away from it.
pub fn choose(ghosts: [F64], waiting: F64, board: Area) -> List<Row> {
  require ghosts.size <= count

  claim result.size == ghosts.size
  claim every i, row in result { not result[..i].has(row) }

  var chosen = List<Row>()
  for ghost in ghosts {
    wanted = if ghost <= waiting { ghost - clearance } else { ghost + clearance }
    free = List.filled_by(count, row => row).filter(row => not chosen.has(row))
    best = free.min_by(row => {
      middle = middle_of(row, board)
      ((middle - ghost).abs() > leash, (middle - wanted).abs())
    })

    chosen.push(best else panic("there's a row for every ghost"))
  }

  chosen
}
