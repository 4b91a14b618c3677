// Shows the lift along each half span, in a cruise and as the stall begins.
import unicode
import ./airflow { StripLoad }
import ./design { Part }
import ./flight { Flight, Stall }
import ./numbers { fixed, unrounded }
import ./trim { Airframe, Glide }

const bar_width = 30

// Returns none if the flight has no unstalled glide to show.
pub fn render(frame: Airframe, flight: Flight) -> Text? {
  stall = try flight.stall
  cruise = best_glide(flight)
  var text = if cruise is some(glide) {
    "Lift along the span at {unrounded(glide.speed, 2)} m/s, the best glide of those speeds\n"
  } else {
    "Lift along the span as the stall begins, since none of those speeds trims\n"
  }

  text.add(
    "Bars show how much of the section's limit (|) is used: # in this glide, + at the stall.\n"
  )
  for part in Part.all {
    text.add("\n{table_for(part, frame, cruise else stall.glide, stall)}")
  }

  text
}

fn best_glide(flight: Flight) -> Glide? {
  glides = flight.trims.filter_map(row => if row.trim is :set(setting) {
    some(setting.glide)
  } else {
    none
  })

  glides.max_by(glide => glide.ratio())
}

fn table_for(part: Part, frame: Airframe, glide: Glide, stall: Stall) -> Text {
  pressure = 0.5 * frame.air_density * glide.speed * glide.speed
  var rows: List<List<Text>> = [["{part.title} mm", "Chord mm", "Lift N/m", "cl", "Stall cl"]]
  for load in frame.flow.loads {
    if load.part != part { continue }
    cl = load.cl.at(glide.attitude)
    stall_cl = load.cl.at(stall.glide.attitude)
    station = load.strip.middle
    note = if load == stall.load { " stalls first" } else { "" }
    rows.push([
      fixed(station.along, 1),
      fixed(station.chord, 1),
      fixed(pressure * cl * station.chord / 1000.0, 3),
      fixed(cl, 3),
      fixed(stall_cl, 3),
      "{bar(share_of_limit(load, cl), share_of_limit(load, stall_cl))}{note}",
    ])
  }

  unicode.format_table(rows, [:right, :right, :right, :right, :right, :left])
}

// A strip that pushes down is measured against cl_min.
fn share_of_limit(load: StripLoad, cl: F64) -> F64 {
  cl / if cl < 0.0 { load.section.cl_min } else { load.section.cl_max }
}

fn bar(in_glide: F64, at_stall: F64) -> Text {
  solid = cells(in_glide)
  ("#".repeat(solid) + "+".repeat(max(cells(at_stall) - solid, 0))).pad_end(bar_width) + "|"
}

fn cells(share: F64) -> Int {
  (share * F64(bar_width)).round().to_int_clamped(0, bar_width)
}
