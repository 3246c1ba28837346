import ./floor { bounds }

const board = bounds.grown_by(24.0)

test "a label goes above or below its ghost, away from the waiting zebra's" {
  expect choose([400.0], 550.0, board) == [3] and choose([400.0], 250.0, board) == [5]
  expect choose([], 550.0, board).is_empty()
}

expect choose([284.0; 4], 284.0, board) == [1, 2, 3, 4]

// A tile's middle gets no nearer to a wall than this.
type Depth = Int where 50 <= it <= 850

test "even in a crowd, each label has its own row, near its ghost" (
  depths: [Depth; 4],
  waiting: Depth,
) {
  ghosts = each(depths, [depths[0]; 4]).map(depth => F64(depth))
  chosen = choose(ghosts, F64(waiting), board)
  expect Set.of(chosen).size == 4
  for i, row in chosen {
    expect (middle_of(row, board) - ghosts[i]).abs() <= if i == 0 { 175.0 } else { 260.0 }
  }
}
