// Where things lie over the grid, and how a chain's lines bend. Each square is 100 units wide.
import ../explain/picture { Picture, SquarePicture, Strand }
import ../rules/grid { Digit, Mark, Square, column_of, row_of }

pub type Point = (F64, F64)
pub data Curve { strand: Strand, start: Point, control: Point, end: Point }

pub fn corner(square: Square) -> (Int, Int) { (column_of(square) * 100, row_of(square) * 100) }

// Where a digit is penciled in its square. A 5 is in the middle.
pub fn spot(square: Square, digit: Digit) -> Point {
  (x, y) = corner(square)
  (F64(x + 21 + (digit - 1) % 3 * 29), F64(y + 21 + (digit - 1) / 3 * 29))
}

fn distance(from: Point, to: Point) -> F64 { (to.0 - from.0).hypot(to.1 - from.1) }

const mark_radius = 15.0

// How far the middle of a line may lie to one side, with the straightest first.
const bends_in_a_square: List<F64> = [25.0, -25.0]
const bends_between_squares: List<F64> = [15.0, -15.0, 35.0, -35.0, 55.0, -55.0]

// A straight line would run through the same digit in the squares between, and couldn't be seen at
// all between two marks that touch. So each takes the bend that keeps it clearest.
pub fn curves_of(picture: Picture) -> List<Curve> {
  lit = picture.squares.flat_map(lit_marks)
  var curves = List<Curve>(), drawn = List<Point>()
  for strand in picture.strands {
    others = lit.filter(it => it != strand.from and it != strand.to).map(spot_of)
    is_short = strand.from.square == strand.to.square
    bends = if is_short { bends_in_a_square } else { bends_between_squares }
    choices = bends.map(bend => bent(strand, bend)).filter(it => it.points().all(is_by_the_grid))
    clearest = choices.min_by(it => clutter(it, others, drawn)) else never
    drawn.append(clearest.points())
    curves.push(clearest)
  }

  curves
}

fn lit_marks(shown: SquarePicture) -> List<Mark> {
  lit = shown.marks.filter(it => it.role != :bystander)
  lit.map(it => Mark { square: shown.square, digit: it.digit })
}

fn spot_of(mark: Mark) -> Point { spot(mark.square, mark.digit) }

// It stops at the edge of each mark, so that both can still be read.
fn bent(strand: Strand, bend: F64) -> Curve {
  (from, to) = (spot_of(strand.from), spot_of(strand.to))
  (middle, share) = (between(from, to, 0.5), 2.0 * bend / distance(from, to))
  control = (middle.0 + (to.1 - from.1) * share, middle.1 - (to.0 - from.0) * share)
  gap = mark_radius / distance(from, control)
  Curve { strand, start: between(from, control, gap), control, end: between(to, control, gap) }
}

// It's worst to touch another of the step's marks, or come near one, since that looks like a join.
// A line is also hard to follow along another, or along a box's heavy rule.
fn clutter(curve: Curve, marks: [Point], drawn: [Point]) -> Int {
  curve.points().sum(point => {
    20 * marks.count(it => distance(it, point) < mark_radius + 3.0)
      + 5 * marks.count(it => distance(it, point) < mark_radius + 12.0)
      + (if drawn.any(it => distance(it, point) < 12.0) { 3 } else { 0 })
      + (if is_on_a_rule(point.0) or is_on_a_rule(point.1) { 1 } else { 0 })
  })
}

// The straightest bends always stay this close.
fn is_by_the_grid(point: Point) -> Bool { -15.0 < point.0 < 915.0 and -15.0 < point.1 < 915.0 }

fn is_on_a_rule(at: F64) -> Bool {
  at < 8.0 or at > 892.0 or (at - 300.0).abs() < 8.0 or (at - 600.0).abs() < 8.0
}

// Points along it, some five units apart.
fn Curve.points(self) -> List<Point> {
  length = distance(@start, @control) + distance(@control, @end)
  count = (length / 5.0).to_int() else never
  List.filled_by(count + 1, i => {
    share = F64(i) / F64(count)
    between(between(@start, @control, share), between(@control, @end, share), share)
  })
}

fn between(from: Point, to: Point, share: F64) -> Point {
  (from.0 + (to.0 - from.0) * share, from.1 + (to.1 - from.1) * share)
}
