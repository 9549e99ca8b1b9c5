import ../examples { Example }
import ../rules/helpers { at }
import ../rules/review { review }
import ./names { square_names }
import ./picture { Light }

fn picture_of(step_number: Int) -> Picture {
  puzzle = Example.half_done.puzzle()
  step_picture(puzzle, review(puzzle).replay else panic("it's proper"), step_number - 1)
}

fn lit(picture: Picture, light: Light) -> Text {
  square_names(picture.squares.filter(it => it.light == light).map(it => it.square))
}

fn with_mark(picture: Picture, mark: Penciled) -> Text {
  square_names(picture.squares.filter(it => it.marks.has(mark)).map(it => it.square))
}

test "pointing shows the box, its two places, the digit that blocks the rest, and the row" {
  picture = picture_of(1)
  expect (picture.searched, picture.cleared) == ([:box(2)], [:row(1)])
  expect with_mark(picture, Penciled { digit: 4, role: :option }) == "G2 and I2"
  expect with_mark(picture, Penciled { digit: 4, role: :crossed_out }) == "D2 and E2"
  expect lit(picture, :witness) == "A1"
  expect picture.beams.map(beam => beam.to) == [at("G1"), at("H1")]
}

test "a hidden single shows a mark that an earlier step crossed out" {
  picture = picture_of(2)
  expect (picture.searched, picture.cleared) == ([:column(4)], [])
  expect lit(picture, :answer) == "E5"
  expect picture.beams == [Beam { from: at("B8"), to: at("E8") }]
  expect with_mark(picture, Penciled { digit: 4, role: :erased }) == "E2"
}

test "a naked pair shows its two squares and their row" {
  picture = picture_of(6)
  expect (picture.searched, picture.cleared) == ([], [:row(6)])
  expect lit(picture, :pattern) == "F7 and I7" and lit(picture, :witness) == ""
  expect picture.squares[at("H7")].label() == "H7, candidates 8, crossing out 4 5"
}

test "a naked single accounts for all eight other digits" {
  picture = picture_of(7)
  witnesses = picture.squares.filter(it => it.light == :witness)
  expect witnesses.filter_map(it => it.written?.digit).sorted() == [1, 2, 3, 6, 7, 9]
  expect picture.squares[at("H7")].marks.map(it => (it.digit, it.role))
    == [(4, :erased), (5, :erased)]
}
