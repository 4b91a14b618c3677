import ./design { Panel }
import ./samples { rectangle, tapered }

test "a tapered panel has the textbook's area and mean chord" {
  outline = Planform.of(tapered(500.0, 200.0, 100.0, 30.0))
  expect outline.span() == 1000.0
  expect outline.area() == 150_000.0
  expect outline.mean_chord().is_near(2.0 / 3.0 * 200.0 * 1.75 / 1.5, 1e-9)
}

test "each panel begins where the last one ends" {
  outline = Planform.of(Surface {
    ..rectangle(1.0, 100.0),
    x: 10.0,
    z: 5.0,
    panels: [
      Panel { span: 300.0, tip_chord: 100.0, sweep: 20.0 },
      Panel { span: 200.0, tip_chord: 100.0, sweep: 30.0, dihedral: 60.0 },
    ],
  })

  expect outline.tip().along == 500.0
  expect outline.tip().x == 60.0
  expect outline.tip().z.is_near(5.0 + 173.205, 0.001)
  expect outline.span().is_near(800.0, 1e-9)
  expect outline.area().is_near(80_000.0, 1e-6)
}

test "the trailing edge of a twisted, tapered panel is straight" {
  root = Station { along: 0.0, x: 0.0, y: 0.0, z: 0.0, chord: 200.0, twist: 0.0 }
  tip = Station { ..root, chord: 100.0, twist: -3.0 }
  expect root.toward(tip, 0.5).twist.is_near(-1.0, 1e-12)
}

test "a surface is ahead of another only if it is along all the span that they share" {
  wing = Planform.of(tapered(1000.0, 200.0, 200.0, 1000.0))
  short_tail = Planform.of(Surface { ..rectangle(200.0, 100.0), x: 500.0 })
  long_tail = Planform.of(Surface { ..rectangle(400.0, 100.0), x: 500.0 })
  expect wing.is_ahead_of(short_tail)
  expect not short_tail.is_ahead_of(wing)
  expect not wing.is_ahead_of(long_tail)
  expect not long_tail.is_ahead_of(wing)
  expect not wing.is_ahead_of(wing)
}

test "each panel's twist is from the surface's root, and not from the panel before" {
  panels: List<Panel> = [
    Panel { span: 300.0, tip_chord: 100.0, twist: -1.0 },
    Panel { span: 300.0, tip_chord: 100.0, twist: -3.0 },
  ]

  outline = Planform.of(Surface { ..rectangle(1.0, 100.0), panels })
  expect outline.stations.map(station => station.twist) == [0.0, -1.0, -3.0]
}
