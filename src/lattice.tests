import ./design { Dihedral, Length, Panel, RowCount, StripCount }
import ./samples { rectangle, trainer }

expect share_out(7, [1.0, 4.0, 2.0]) == [1, 4, 2]
expect share_out(3, [100.0, 0.001, 0.001]) == [1, 1, 1]

test "one element has its vortex at a quarter of the chord, and its control at three quarters" {
  mesh = Lattice.of(Surface { ..rectangle(500.0, 200.0), strips: 1, rows: 1 })
  right = mesh.right_half[0]
  expect (right.left, right.right) == (vec3(50.0, 0.0, 0.0), vec3(50.0, 500.0, 0.0))
  expect right.control.x == 150.0

  left = mesh.left_half[0]
  expect (left.left, left.right) == (vec3(50.0, -500.0, 0.0), vec3(50.0, 0.0, 0.0))
  expect left.control == vec3(150.0, -right.control.y, 0.0)
}

test "a joint between panels is an edge of a strip" {
  mesh = Lattice.of(trainer().surface(:wing))
  expect mesh.strips.any(strip => strip.outer.along.is_near(550.0, 1e-9))
}

test "strips cover any surface from root to tip, with no gap" (
  pieces: List<(Length, Length, Dihedral)>,
  strips: StripCount,
  rows: RowCount,
) {
  var panels: List<Panel> = [Panel { span: 300.0, tip_chord: 100.0 }]
  for (span, tip_chord, dihedral) in pieces.first_items(min(strips, 200) - 1) {
    panels.push(Panel { span, tip_chord, dihedral })
  }

  surface = Surface { ..rectangle(1.0, 100.0), panels, strips, rows }
  mesh = Lattice.of(surface)
  expect mesh.right_half.size == strips * rows
  expect mesh.left_half.size == strips * rows

  var reached = 0.0
  for strip in mesh.strips {
    expect strip.inner.along.is_near(reached, 1e-6)
    expect strip.inner.along < strip.middle.along < strip.outer.along
    expect strip.normal().length().is_near(1.0, 1e-6)
    reached = strip.outer.along
  }

  expect reached.is_near(Planform.of(surface).tip().along, 1e-6)
}
