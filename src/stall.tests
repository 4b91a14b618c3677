import server/scenarios { run_command, write_file }
import ./analysis
import ./design { Design, Panel, Section, Surface, Travel }
import ./flight { Verdict, loaded_flights }
import ./gliders { for_many_gliders }
import ./main { report_for, with_tool }
import ./numbers { fixed }
import ./reading { advice_in, as_built_in, number_after, stalls }
import ./report
import ./samples { airframe, balanced, coarse_trainer, rectangle, tapered, trainer, trainer_with }

fn with_wing(wing: Surface) -> Design {
  var glider = coarse_trainer()
  glider.surface(:wing) = Surface { ..wing, x: 260.0, rows: 2 }
  glider
}

fn first_to_stall(glider: Design) -> StripLoad {
  frame = airframe(glider)
  found = onset(frame, frame.flow.neutral_point() - 20.0) else panic("it should fly")
  found.load
}

test "trim settings end at the stall speed" {
  frame = Airframe { ..airframe(coarse_trainer()), travel: Travel { min: -45.0, max: 45.0 } }
  load = balanced(660, each(300, 340, 370))
  found = onset(frame, load.center()) else panic("it should fly")
  speed = frame.glide_with_lift(load, found.lift).speed
  expect frame.trim(load, speed * 1.00001) is :set(_)
  expect frame.trim(load, speed * 0.99999) == :refused(:above_cl_max(:wing))
}

test "a rectangular wing stalls at its root" {
  load = first_to_stall(with_wing(rectangle(1000.0, 200.0)))
  expect (load.part, load.strip.inner.along) == (:wing, 0.0)
}

test "a sharply tapered wing stalls near its tip, until it's given washout" {
  var wing = tapered(1000.0, 300.0, 75.0, 56.0)
  expect 700.0 < first_to_stall(with_wing(wing)).strip.middle.along < 850.0

  wing.panels[0].twist = -10.0
  expect first_to_stall(with_wing(wing)).strip.middle.along < 500.0
}

test "a canard stalls before its wing" {
  var glider = coarse_trainer()
  glider.surface(:tail).x = -300.0
  expect first_to_stall(glider).part == :tail
}

test "a wing whose tip is past one limit until its root is past the other never flies" {
  var wing = Surface { ..rectangle(1000.0, 200.0), section: Section { cl_max: 0.5, cl_min: -0.1 } }
  wing.panels[0].twist = -30.0
  expect onset(airframe(with_wing(wing)), 340.0) is none
}

test "a wing that's only unstalled while the glider pushes down never flies" {
  var wing = Surface { ..rectangle(1000.0, 200.0), section: Section { cl_max: 0.05, cl_min: -5.0 } }
  wing.panels[0].twist = 10.0
  frame = airframe(with_wing(wing))
  expect frame.obstacle(frame.attitude(340.0, -0.5)) is none | some(:out_of_travel)
  expect onset(frame, 340.0) is none
}

test "the report warns of a tip stall, and of a stall that the tail can't reach" with scenarios {
  with_tool(() => {
    usual = run_command("trainer.json").stdout
    expect usual.contains("\nStall begins at ")
    expect not usual.contains("tip stall") and not usual.contains("doesn't reach")
    expect not usual.contains("steeper")

    write_file("wash-in.json", trainer_with(`"twist": -1.5`, `"twist": 8`))
    expect run_command("wash-in.json").stdout.contains("That's a tip stall")
    write_file("stiff.json", trainer_with(`"min": -6`, `"min": 1.8`))
    expect run_command("stiff.json").stdout.contains("The tail's travel doesn't reach")
  })
}

fn stalls_of(glider: Design) -> Text { stalls(report_for(glider)).join("\n") }

test "a canard whose wing stalls first is warned, even once it's SAFE" {
  var glider = samples.example("canard")
  glider.surface(:tail).section.cl_max = 1.1
  expect advice_in(report_for(glider)).contains("\nSAFE: ")
  expect stalls_of(glider) == """
    Stall begins at 2.94 m/s on the wing, 103 mm from the root (51% of the half span).
    WARNING: the wing stalls before the canard, so the nose will rise into a deeper stall.
    Stall begins at 2.96 m/s on the wing, 119 mm from the root (60% of the half span).
    WARNING: the wing stalls before the canard, so the nose will rise into a deeper stall.
    """
}

test "the canard example is warned only as built, since its nose weight moves the stall" {
  expect stalls_of(samples.example("canard")) == """
    Stall begins at 2.94 m/s on the wing, 103 mm from the root (51% of the half span).
    WARNING: the wing stalls before the canard, so the nose will rise into a deeper stall.
    Stall begins at 3.12 m/s on the tail, 23 mm from the root (29% of the half span).
    """
}

fn elliptic_trainer(tip_chord: design.Length) -> Design {
  var glider = trainer()
  glider.surface(:wing).panels = [
    Panel { span: 309.0, tip_chord: 218.7, sweep: 6.8 },
    Panel { span: 278.8, tip_chord: 186.1, sweep: 19.6 },
    Panel { span: 221.2, tip_chord: 135.2, sweep: 30.5 },
    Panel { span: 142.0, tip_chord: 71.1, sweep: 38.5 },
    Panel { span: 48.9, tip_chord, sweep: 42.0 },
  ]

  glider
}

test "a pointed tip's stall speed is given with a warning that it may be far too high" {
  expect not stalls_of(elliptic_trainer(25.0)).contains("last 1%")
  expect stalls_of(elliptic_trainer(1.0)) == """
    Stall begins at 7.54 m/s on the wing, 999 mm from the root (100% of the half span).
    That's a tip stall, which drops a wing. Washout or a wider tip moves it inboard.
    That's in the last 1% of the half span, where the lattice is rough, so the real stall may be much slower.
    """
}

test "a canard with a pointed wing gets both warnings, with the canard's last" {
  var glider = samples.example("canard")
  glider.surface(:wing).panels = [
    Panel { span: 170.0, tip_chord: 55.0, sweep: 25.0, dihedral: 8.0 },
    Panel { span: 30.0, tip_chord: 0.5, sweep: 45.0, dihedral: 8.0 },
  ]

  expect stalls_of(glider) == """
    Stall begins at 4.91 m/s on the wing, 200 mm from the root (100% of the half span).
    That's a tip stall, which drops a wing. Washout or a wider tip moves it inboard.
    That's in the last 1% of the half span, where the lattice is rough, so the real stall may be much slower.
    WARNING: the wing stalls before the canard, so the nose will rise into a deeper stall.
    Stall begins at 4.95 m/s on the wing, 200 mm from the root (100% of the half span).
    That's a tip stall, which drops a wing. Washout or a wider tip moves it inboard.
    That's in the last 1% of the half span, where the lattice is rough, so the real stall may be much slower.
    WARNING: the wing stalls before the canard, so the nose will rise into a deeper stall.
    """
}

// The trainer's wing has a half span of 1000 mm along its panels, and its tail one of 270 mm.
fn stall_text_at(part: design.Part, along: F64) -> Text {
  var found = analysis.analyze(coarse_trainer())
  var stall = found.as_built.stall else panic("it flies")
  stall.load.part = part
  stall.load.strip.middle.along = along
  found.as_built.stall = stall
  stalls(report.render(coarse_trainer(), found, is_refined: false))[0]
}

fn warns_of_tip_stall(part: design.Part, along: F64) -> Bool {
  stall_text_at(part, along).contains("That's a tip stall")
}

test warns_of_tip_stall {
  :wing, 0.0    => false
  :wing, 600.0  => false
  :wing, 600.01 => true
  :wing, 1000.0 => true
  :tail, 269.0  => false
}

fn is_called_rough(part: design.Part, along: F64) -> Bool {
  stall_text_at(part, along).contains("That's in the last 1%")
}

test is_called_rough {
  :wing, 269.0  => false
  :wing, 990.0  => false
  :wing, 990.01 => true
  :tail, 267.29 => false
  :tail, 267.31 => true
}

test "each stall in the last 1% of its surface says so, below all but a canard's warning" {
  var on_wing = 0, on_tail = 0, just_inboard = 0
  for_many_gliders(drawn => {
    for pointed in design.Part.all {
      var glider = copy drawn
      edit surface = glider.surface(pointed)
      surface.panels[surface.panels.size - 1].tip_chord = 0.5
      surface.strips = 4 + surface.panels.size
      found = analysis.analyze(glider)
      printed = stalls(report.render(glider, found, is_refined: false))
      for i, stall in loaded_flights(glider, found).filter_map(loaded => loaded.flight.stall) {
        part = stall.load.part
        stalled = glider.surface(part)
        percent = 100.0 * stall.load.strip.middle.along / stalled.panels.sum(panel => panel.span)
        text = printed[i].cut_text("\nWARNING").0
        if percent > 99.0 {
          expect text.ends_with("so the real stall may be much slower.")
          if part is :wing { on_wing += 1 } else { on_tail += 1 }
        } else {
          expect not printed[i].contains("last 1%")
          if percent > 98.0 { just_inboard += 1 }
        }
      }
    }
  })

  expect on_wing > 10 and on_tail > 10 and just_inboard > 10
}

test "the printed stall is the slowest unstalled speed, at the strip that reaches its limit" {
  var at_tip = 0, inboard = 0, on_tail = 0
  for_many_gliders(glider => {
    found = analysis.analyze(glider)
    stall = found.as_built.stall else return
    text = as_built_in(report.render(glider, found, is_refined: false))

    speed = number_after(text, "Stall begins at ")
    frame = Airframe { ..found.frame, travel: Travel { min: -45.0, max: 45.0 } }
    expect stall.glide.speed <= speed < stall.glide.speed + 0.01
    expect frame.trim(found.as_built.balance, stall.glide.speed * 1.000001) is :set(_)
    expect frame.trim(found.as_built.balance, stall.glide.speed * 0.999999)
      is :refused(:above_cl_max(_) | :below_cl_min(_))

    part = stall.load.part
    surface = glider.surface(part)
    cl = stall.load.cl.at(stall.glide.attitude)
    expect cl.is_near(surface.section.cl_max, 1e-9) or cl.is_near(surface.section.cl_min, 1e-9)

    along = stall.load.strip.middle.along
    percent = 100.0 * along / surface.panels.sum(panel => panel.span)
    expect text.contains(
      "on the {part.name}, {fixed(along, 0)} mm from the root ({fixed(percent, 0)}% of"
    )
    expect text.contains("tip stall") == (part is :wing and percent > 60.0)

    is_reached = glider.tail.travel.min <= stall.glide.attitude.tail <= glider.tail.travel.max
    expect text.contains("travel doesn't reach") == not is_reached
    if part is :tail { on_tail += 1 } else if percent > 60.0 { at_tip += 1 } else { inboard += 1 }
  })

  expect at_tip > 10 and inboard > 10 and on_tail > 10
}

test "each stall on a canard's wing ends with a warning, whatever the label, and no other has one" {
  var warned = Set<Verdict>()
  for_many_gliders(drawn => {
    var glider = copy drawn
    glider.surface(:tail).section.cl_max *= 1.5
    is_canard = glider.surface(:tail).x < glider.surface(:wing).x
    found = analysis.analyze(glider)
    for i, stall in stalls(report.render(glider, found, is_refined: false)) {
      if is_canard and stall.contains(" on the wing, ") {
        expect stall.ends_with("so the nose will rise into a deeper stall.")
        if i == 0 { warned.add(found.as_built.verdict) }
      } else {
        expect not stall.contains("WARNING")
      }
    }
  })

  // An unstable glider's first stall is the one with its nose weight in.
  expect warned == Set.of(Verdict.all)
}
