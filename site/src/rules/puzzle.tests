import ./helpers { at, puzzle_of }

test "any puzzle reads back from its text" (puzzle: Puzzle) {
  expect parse_puzzle(puzzle.to_text()) == puzzle
}

test "a grid that's drawn with borders can be read" {
  band = "| 5 . 0 | _ +3 . | . . 9 |\n".repeat(3) + "+-------+-------+-------+\n"
  expect parse_puzzle(band.repeat(3)).to_text() == "5...+3...9".repeat(9)
}

expect parse_puzzle("") fails WrongSize { squares: 0 }
expect parse_puzzle("1".repeat(80)) fails WrongSize { squares: 80 }
expect parse_puzzle(".".repeat(82)) fails WrongSize { squares: 82 }

test "only clues that share a house clash" {
  puzzle = puzzle_of("5...7..+7. .5....... ......... 3.......3 ....5....")
  expect puzzle.clashing_clues() == [at("A1"), at("B2"), at("A4"), at("I4")]
  expect (puzzle.clue_count(), puzzle.entry_count()) == (6, 1)
}
