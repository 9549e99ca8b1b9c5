// The lines that are drawn over the grid. Each square is 100 units wide.
import ../explain/picture { Beam, Picture }
import ../rules/grid { House, Square, column_of, row_of }

pub view Overlay(picture: Picture) {
  <svg viewBox="0 0 900 900" aria-hidden="true">
    <g class="cleared">
      for i, house in picture.cleared key i { <Outline house={house} inset={5}/> }
    </g>
    <g class="searched">
      for i, house in picture.searched key i { <Outline house={house} inset={0}/> }
    </g>
    <g class="beams">
      for i, beam in picture.beams key i { <BeamView beam={beam}/> }
    </g>
  </svg>
}

view Outline(house: House, inset: Int) {
  (left, top) = corner(house.square(0))
  (right, bottom) = corner(house.square(8))

  <rect
    x={left + inset}
    y={top + inset}
    width={right - left + 99 - 2 * inset}
    height={bottom - top + 99 - 2 * inset}
    rx="6"
  />
}

view BeamView(beam: Beam) {
  (x1, y1) = corner(beam.from)
  (x2, y2) = corner(beam.to)

  <line x1={x1 + 50} y1={y1 + 50} x2={x2 + 50} y2={y2 + 50}/>
}

fn corner(square: Square) -> (Int, Int) { (column_of(square) * 100, row_of(square) * 100) }
