import ./analysis
import ./design { Design }
import ./gliders { for_many_gliders, newtons_per_gram }
import ./reading { number, number_after }
import ./report
import ./samples { coarse_trainer }
import ./setting { Setting }

expect bar(0.5, 1.0) == "###############+++++++++++++++|"
expect bar(0.2, 0.1) == "######                        |"

fn chart_of(glider: Design) -> Text {
  found = analysis.analyze(glider)
  render(found.frame, found.as_built) else panic("it's stable")
}

test "the chart has a row for each strip, and marks the one that stalls first" {
  chart = chart_of(coarse_trainer())
  expect chart.lines().count(line => line.contains("|")) == 1 + 8 + 4
  [first] = chart.lines().filter(line => line.ends_with("+| stalls first")) else panic("just one")
  expect first.words().get(4) == "1.150"
}

test "the lift in the chart adds up to the weight" {
  found = analysis.analyze(coarse_trainer())
  rows = chart_of(coarse_trainer()).lines()[2..].filter(line => line.contains("|"))
  var newtons = 0.0
  for i, row in rows {
    per_meter = row.words().get(2)?.to_float() else panic("it's a number")
    newtons += 2.0 * per_meter * found.frame.flow.loads[i].strip.projected_width() / 1000.0
  }

  expect newtons.is_near(0.660 * 9.80665, 0.02)
}

test "if no speed trims, the chart shows the stall" {
  chart = chart_of(Design { ..coarse_trainer(), speeds: [1.0] })
  expect chart.starts_with("Lift along the span as the stall begins")
  expect chart.contains("#| stalls first")
}

test "a strip that pushes down is measured against cl_min" {
  wing_root = analysis.analyze(coarse_trainer()).frame.flow.loads[0]
  expect share_of_limit(wing_root, 1.15) == 1.0
  expect share_of_limit(wing_root, -0.35) == 1.0
}

test "a speed that can't be set finely enough isn't charted" {
  var found = analysis.analyze(Design { ..coarse_trainer(), speeds: [6.0, 10.0] })
  expect best_glide(found.as_built)?.speed == 6.0
  found.as_built.trims[0].trim = :refused(:too_fine)
  expect best_glide(found.as_built)?.speed == 10.0
}

test "the chart carries the weight with the nose weight in, at the best glide's speed" {
  var corrected = 0, left_out = 0
  for_many_gliders(glider => {
    found = analysis.analyze(glider)
    last = found.corrected else found.as_built
    (_, after) = report.render(glider, found, is_refined: false).cut_text("Lift along the span ")
    expect (after is none) == (last.stall is none)
    chart = after else {
      left_out += 1
      return
    }

    stall = last.stall else return
    var shown = stall.glide, best_ratio = 0.0
    for row in last.trims {
      if row.trim is :set(Setting { glide, .. }) and glide.ratio() > best_ratio {
        shown = glide
        best_ratio = glide.ratio()
      }
    }

    expect chart.starts_with("as the stall begins") == (best_ratio == 0.0)
    if best_ratio > 0.0 { expect number_after(chart, "at ") == shown.speed }

    rows = chart.lines()[2..].filter(line => line.contains("|"))
    expect rows.size == found.frame.flow.loads.size
    var newtons = 0.0
    for i, load in found.frame.flow.loads {
      [_, _, per_meter, cl, stall_cl, ..] = rows[i].words().list() else panic("it has five numbers")
      newtons += 2.0 * number(per_meter) * load.strip.projected_width() / 1000.0
      expect rows[i].ends_with("stalls first") == (load == stall.load)
      expect number(cl).is_near(load.cl.at(shown.attitude), 0.0005)
      expect number(stall_cl).is_near(load.cl.at(stall.glide.attitude), 0.0005)
    }

    carried = F64(last.balance.grams()) * newtons_per_gram * shown.ratio().atan().sin()
    rounding = 0.0005 * (found.wing.span() + found.tail.span()) / 1000.0
    expect newtons.is_near(carried, rounding)
    if found.nose_weight is :change(_) { corrected += 1 }
  })

  expect corrected > 50 and left_out > 5
}
