// Covers a surface with a vortex lattice: strips across the span, each with a row of elements along
// its chord. The elements lie in the plane of their untwisted panel, and twist only changes the
// angle at which the air meets them.
import vectors { Vec3, vec3 }
import ./design { Surface }
import ./planform { Planform, Station }

pub type Point = Vec3<F64>

// A horseshoe vortex. It comes from far behind to `left`, crosses to `right` and trails aft again.
// Its strength is chosen so that no air passes through the surface at `control`.
pub data Element { left: Point, right: Point, control: Point }

// The ends change places, so that an image of the same strength lifts the same way.
pub fn Element.mirrored(self) -> Element {
  Element { left: reflected(@right), right: reflected(@left), control: reflected(@control) }
}

fn reflected(point: Point) -> Point { vec3(point.x, -point.y, point.z) }

// A slice of the right half. Its controls are at `middle`.
pub data Strip { inner: Station, middle: Station, outer: Station }

// Measured along the panel.
pub fn Strip.width(self) -> F64 { @outer.along - @inner.along }

// The width as seen from above.
pub fn Strip.projected_width(self) -> F64 { @outer.y - @inner.y }

// The unit vector out of the upper side.
pub fn Strip.normal(self) -> Point {
  vec3(0.0, @inner.z - @outer.z, @projected_width()) / @width()
}

// Each vortex lies a quarter of the way back across its element and each control three quarters,
// which gives a flat plate its exact lift and center of pressure.
fn Strip.element(self, row: Int, rows: Int) -> Element {
  vortex = (F64(row) + 0.25) / F64(rows)
  control = (F64(row) + 0.75) / F64(rows)
  Element {
    left: on_chord(@inner, vortex),
    right: on_chord(@outer, vortex),
    control: on_chord(@middle, control),
  }
}

fn on_chord(station: Station, fraction: F64) -> Point {
  vec3(station.x + station.chord * fraction, station.y, station.z)
}

// Element i of either half belongs to strip i / rows.
pub type Lattice {
  pub readonly strips: List<Strip>,
  pub readonly rows: Size,
  pub readonly right_half: List<Element>,
  pub readonly left_half: List<Element>,
}
  // The halves have exactly equal element counts, and each is the other's image.
  claim @left_half.size == @right_half.size
  claim every i in 0..@left_half.size { identical(@left_half[i], @right_half[i].mirrored()) }

pub fn Lattice.of(surface: Surface) -> Lattice {
  // Each half has just the elements that were asked for.
  claim result.strips.size == surface.strips
  claim result.right_half.size == surface.strips * surface.rows
  claim result.left_half.size == surface.strips * surface.rows

  strips = cut_strips(Planform.of(surface), surface.strips)
  rows = surface.rows
  right_half = List.filled_by(strips.size * rows, i => strips[i / rows].element(i % rows, rows))
  Lattice { strips, rows, left_half: right_half.map(element => element.mirrored()), right_half }
}

// Strips narrow toward the tip, where the lift changes fastest. They take even steps of an angle
// whose sine is the fraction of the half span, and a control at the middle of each step makes a
// few strips as accurate as hundreds of even ones. No strip crosses a joint between panels.
fn cut_strips(outline: Planform, count: Int) -> List<Strip> {
  require outline.stations.size - 1 <= count
  claim result.size == count

  half_span = outline.tip().along
  angles = outline.stations.map(station => (station.along / half_span).asin())
  shares = share_out(count, List.filled_by(angles.size - 1, i => angles[i + 1] - angles[i]))

  var strips = List<Strip>()
  for panel, share in shares {
    root = outline.stations[panel]
    tip = outline.stations[panel + 1]
    step = (angles[panel + 1] - angles[panel]) / F64(share)
    cuts = List.filled_by(2 * share + 1, i => {
      along = half_span * (angles[panel] + step * F64(i) / 2.0).sin()
      root.toward(tip, (along - root.along) / (tip.along - root.along))
    })

    for i in 0..share {
      strips.push(Strip { inner: cuts[2 * i], middle: cuts[2 * i + 1], outer: cuts[2 * i + 2] })
    }
  }

  strips
}

// Divides `count` strips among panels of these sizes, so that the widest strip is as narrow as it
// can be.
fn share_out(count: Int, sizes: [F64]) -> List<Int> {
  require 1 <= sizes.size <= count
  claim result.size == sizes.size and result.sum() == count
  claim every share in result { share >= 1 }

  var shares = List.filled(sizes.size, 1)
  for _ in sizes.size..count {
    var widest = 0
    for i in 1..sizes.size {
      if sizes[i] / F64(shares[i]) > sizes[widest] / F64(shares[widest]) { widest = i }
    }

    shares[widest] += 1
  }

  shares
}
