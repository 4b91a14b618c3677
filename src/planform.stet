// The outline of a surface's right half, and the sizes that follow from it.
import ./design { Surface }

// In millimeters. Floats can put an edge a little past one that it only touches. This is half of
// the 0.001 mm that has to count as an overlap.
const touch_tolerance = 0.0005

// A cut across the surface, in line with the body. x, y and z place its leading edge.
pub data Station {
  along: F64,  // The distance from the root, measured along the panels.
  x: F64,
  y: F64,
  z: F64,
  chord: F64,
  twist: F64,
}

// Returns the station that lies this fraction of the way from self to `tip`.
pub fn Station.toward(self, tip: Station, fraction: F64) -> Station {
  chord = mix(@chord, tip.chord, fraction)
  Station {
    along: mix(@along, tip.along, fraction),
    x: mix(@x, tip.x, fraction),
    y: mix(@y, tip.y, fraction),
    z: mix(@z, tip.z, fraction),
    chord,
    // A panel's edges are straight, so on a tapered one most of the twist is near the narrow end.
    twist: mix(@twist * @chord, tip.twist * tip.chord, fraction) / chord,
  }
}

fn mix(from: F64, to: F64, fraction: F64) -> F64 { from * (1.0 - fraction) + to * fraction }

// The root, and then the tip of each panel.
pub data Planform { stations: List<Station> } where stations.size >= 2

pub fn Planform.of(surface: Surface) -> Planform {
  claim result.stations.size == surface.panels.size + 1

  var end = Station {
    along: 0.0,
    x: surface.x,
    y: 0.0,
    z: surface.z,
    chord: surface.root_chord,
    twist: 0.0,
  }

  var stations: List<Station> = [end]
  for panel in surface.panels {
    dihedral = panel.dihedral.to_radians()
    end = Station {
      along: end.along + panel.span,
      x: end.x + panel.sweep,
      y: end.y + panel.span * dihedral.cos(),
      z: end.z + panel.span * dihedral.sin(),
      chord: panel.tip_chord,
      twist: panel.twist,
    }

    stations.push(end)
  }

  Planform { stations }
}

pub fn Planform.tip(self) -> Station { @stations[@stations.size - 1] }

// From tip to tip, as seen from above.
pub fn Planform.span(self) -> F64 { 2.0 * @tip().y }

// Of both halves, as seen from above.
pub fn Planform.area(self) -> F64 { @integral((root, tip) => (root + tip) / 2.0) }

// The mean aerodynamic chord, which weights each chord by the area around it.
pub fn Planform.mean_chord(self) -> F64 {
  @integral((root, tip) => (root * root + root * tip + tip * tip) / 3.0) / @area()
}

// Integrates over the whole span a value whose mean on a panel follows from that panel's chords.
fn Planform.integral(self, mean: fn(F64, F64) -> F64) -> F64 {
  var total = 0.0
  for i in 1..@stations.size {
    root = @stations[i - 1]
    tip = @stations[i]
    total += 2.0 * (tip.y - root.y) * mean(root.chord, tip.chord)
  }

  total
}

// Returns the station at this distance from the center line, or none if that's past the tip.
fn Planform.station_at(self, y: F64) -> Station? {
  panel = try @stations[1..].find_where(tip => y <= tip.y)
  root = @stations[panel]
  tip = @stations[panel + 1]
  root.toward(tip, (y - root.y) / (tip.y - root.y))
}

// Whether this surface is ahead of the other at every distance from the center line that both
// reach, though they may touch. Edges are straight between stations, so it's enough to compare at
// those.
pub fn Planform.is_ahead_of(self, other: Planform) -> Bool {
  (@stations + other.stations).all(station => {
    front = @station_at(station.y) else return true
    back = other.station_at(station.y) else return true
    front.x + front.chord <= back.x + touch_tolerance
  })
}
