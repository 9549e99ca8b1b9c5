// The lines that are drawn over the grid. Each square is 100 units wide.
import ../explain/picture { Beam, Link, Picture }
import ../rules/grid { House }
import ./curves { Curve, corner, curves_of, spot }

pub view Overlay(picture: Picture) {
  <svg viewBox="0 0 900 900" aria-hidden="true">
    <g class="cleared">
      for i, house in picture.cleared key i { <Outline house={house} inset={5}/> }
    </g>
    <g class="searched">
      for i, house in picture.searched key i { <Outline house={house} inset={0}/> }
    </g>
    <g class="beams">
      for i, beam in picture.beams key i { <BeamView beam={beam}/> }
    </g>
    <g class="links">
      for i, link in picture.links key i { <LinkView link={link}/> }
    </g>
    <g class="strands">
      for i, curve in curves_of(picture) key i { <CurveView curve={curve}/> }
    </g>
  </svg>
}

view Outline(house: House, inset: Int) {
  (left, top) = corner(house.square(0))
  (right, bottom) = corner(house.square(8))

  <rect
    x={left + inset}
    y={top + inset}
    width={right - left + 99 - 2 * inset}
    height={bottom - top + 99 - 2 * inset}
    rx="6"
  />
}

view BeamView(beam: Beam) {
  (x1, y1) = corner(beam.from)
  (x2, y2) = corner(beam.to)

  <line x1={x1 + 50} y1={y1 + 50} x2={x2 + 50} y2={y2 + 50}/>
}

// It stops short at both ends, so that the digit and the mark can still be read.
view LinkView(link: Link) {
  (x, y) = spot(link.from, 5)
  (to_x, to_y) = spot(link.to.square, link.to.digit)
  length = (to_x - x).hypot(to_y - y)
  (dx, dy) = ((to_x - x) / length, (to_y - y) / length)

  <line x1={x + 32.0 * dx} y1={y + 32.0 * dy} x2={to_x - 16.0 * dx} y2={to_y - 16.0 * dy}/>
}

view CurveView(curve: Curve) {
  Curve { strand, start, control, end } = curve

  <path
    data-bond={strand.bond.name}
    class.short={strand.from.square == strand.to.square}
    d="M {start.0} {start.1} Q {control.0} {control.1} {end.0} {end.1}"
  />
}
