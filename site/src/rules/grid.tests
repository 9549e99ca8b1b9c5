// Each row is the one above, shifted along.
fn shifted_rows() -> FullGrid {
  var grid: FullGrid = [1; 81]
  for square in 0..81 {
    grid[square] = (square / 9 * 3 + square / 27 + square) % 9 + 1
  }

  grid
}

expect ninths.map(place => House.box(5).square(place)) == [33, 34, 35, 42, 43, 44, 51, 52, 53]
expect ninths.map(place => House.column(2).square(place)) == [2, 11, 20, 29, 38, 47, 56, 65, 74]

test "a square sees twenty others, and is in three houses" {
  square = each(0..81)
  expect all_squares.count(other => sees(square, other)) == 20
  expect all_houses.count(house => house.has(square)) == 3
}

// The claims are about every Solution, so they would say nothing if no grid could be one.
test "a finished grid is solved, until two of its digits are swapped" {
  var grid = shifted_rows()
  expect is_solved(grid)
  grid.swap(0, 1)
  expect not is_solved(grid)
}

test "right rows and columns aren't enough" {
  var grid: FullGrid = [1; 81]
  for square in 0..81 { grid[square] = (square / 9 + square) % 9 + 1 }
  expect not is_solved(grid)
}
