// What the page calls squares and houses. Columns have letters and rows have numbers, as on a map.
import ../rules/grid { House, Ninth, Square, column_of, row_of }

const letters: List<Text> = ["A", "B", "C", "D", "E", "F", "G", "H", "I"]

const box_names: List<Text> = [
  "top left", "top middle", "top right",
  "middle left", "center", "middle right",
  "bottom left", "bottom middle", "bottom right",
]

pub fn column_letter(column: Ninth) -> Text { letters[column] }

pub fn square_name(square: Square) -> Text {
  "{column_letter(column_of(square))}{row_of(square) + 1}"
}

pub fn house_name(house: House) -> Text {
  match house {
    :row(row) => "row {row + 1}"
    :column(column) => "column {column_letter(column)}"
    :box(box) => "the {box_names[box]} box"
  }
}

// Houses of one kind, as in "rows 2 and 5".
pub fn house_names(houses: [House]) -> Text {
  names = listed(houses.map(house_name))
  match houses {
    [:row(_), _, ..] => "rows {names.replace("row ", "")}"
    [:column(_), _, ..] => "columns {names.replace("column ", "")}"
    else => names
  }
}

pub fn listed(items: [Text], last_word: Str = "and") -> Text {
  if items.size < 2 { return items.join("") }
  "{items[..items.size - 1].join(", ")} {last_word} {items[items.size - 1]}"
}

pub fn square_names(squares: [Square]) -> Text { listed(squares.map(square_name)) }

expect square_names([0, 11, 80]) == "A1, C2 and I9"
expect square_names([9]) == "A2"
expect house_name(:box(5)) == "the middle right box"
