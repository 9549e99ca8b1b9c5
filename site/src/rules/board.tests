import ./helpers { grid_of, mark, pencil_marks }

test "a square loses the digits in its row, its column and its box" {
  board = Board(grid_of("........1 .2....... ......... ....4.... 3........"))
  expect pencil_marks(board, "A1") == [4, 5, 6, 7, 8, 9]
  expect pencil_marks(board, "D5") == [1, 2, 5, 6, 7, 8, 9]
  expect pencil_marks(board, "B2") == []
}

test "a digit's options in a house are the squares that can still take it" {
  board = Board(grid_of("........1 ....1.... 5........"))
  expect board.options(:home_in(:box(0), 1)) == [mark("B3", 1), mark("C3", 1)]
  expect board.options(:home_in(:row(0), 1)) == [mark("I1", 1)]
  expect board.option_count(:home_in(:column(0), 1)) == 6
}
