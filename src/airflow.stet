// Solves the flow over the wing and the tail together.
//
// Angles are taken to be small, so every force is linear in the body and tail angles, and one
// solution serves for every speed and balance point.
import parallel
import ./design { Design, Part, Section, Surface, Tail }
import ./equations
import ./flap { Flap }
import ./lattice { Element, Lattice, Strip }
import ./planform { Planform }
import ./vortex

// In degrees: the body's axis from the flight path, and the tail's root from the body's axis. If
// the tail has an elevator, `tail` is the elevator's angle from the stabilizer.
pub data Attitude { body: F64, tail: F64 }

// How a quantity depends on the attitude.
pub data Response { base: F64 = 0.0, per_body: F64 = 0.0, per_tail: F64 = 0.0 }

pub Response is vector

pub fn Response.at(self, attitude: Attitude) -> F64 {
  @base + @per_body * attitude.body + @per_tail * attitude.tail
}

// A surface as it's mounted on the body.
pub data Mounted { part: Part, lattice: Lattice, section: Section, incidence: F64, flap: Flap? }

// What the air does to one strip, and to its mirror image. Velocities are fractions of the speed.
pub data StripLoad {
  part: Part,
  strip: Strip,
  section: Section,
  cl: Response,        // The section's lift coefficient.
  downwash: Response,  // Through the strip's wake, far behind the glider.
}

// The whole glider's forces, as coefficients on the wing's area.
pub data Airflow {
  area: F64,
  surfaces: List<Mounted>,  // Those that were solved.
  loads: List<StripLoad>,
  lift: Response,
  moment: Response,  // Nose up about x = 0, with its arm in millimeters.
  profile_drag: F64,
}

pub fn Airflow.moment_about(self, x: F64) -> Response { @moment + @lift * x }

// The point about which the moment doesn't change with the body's angle.
pub fn Airflow.neutral_point(self) -> F64 { -@moment.per_body / @lift.per_body }

// The drag that lift causes, from the energy that's left in the wake.
pub fn Airflow.induced_drag(self, attitude: Attitude) -> F64 {
  var total = 0.0
  for load in @loads {
    strip_area = load.strip.middle.chord * load.strip.width()
    total += load.cl.at(attitude) * load.downwash.at(attitude) * strip_area
  }

  total / @area
}

pub fn Airflow.drag(self, attitude: Attitude) -> F64 { @profile_drag + @induced_drag(attitude) }

fn mount(part: Part, surface: Surface, incidence: F64) -> Mounted {
  Mounted { part, lattice: Lattice.of(surface), section: surface.section, incidence, flap: none }
}

fn mount_tail(tail: Tail) -> Mounted {
  elevator = tail.elevator else return mount(:tail, tail.surface.value, 0.0)
  stabilizer = mount(:tail, tail.surface.value, elevator.stabilizer_angle)
  Mounted { ..stabilizer, flap: Flap.of(elevator.chord_percent) }
}

spec fn is_mounted(mounted: Mounted, part: Part, surface: Surface) -> Bool {
  mounted.part == part
    and identical(mounted.section, surface.section)
    and mounted.lattice.strips.size == surface.strips
    and mounted.lattice.left_half.size == surface.strips * surface.rows
    and mounted.lattice.right_half.size == surface.strips * surface.rows
}

spec fn is_on(load: StripLoad, surface: Mounted, strip: Strip) -> Bool {
  load.part == surface.part
    and identical(load.section, surface.section)
    and identical(load.strip, strip)
}

spec fn covers(loads: [StripLoad], surface: Mounted) -> Bool {
  every strip in surface.lattice.strips {
    any load in loads { is_on(load, surface, strip) }
  }
}

// Each strip has a load, with its own surface's lift limits, and there's no other load.
spec fn loads_each_strip(loads: [StripLoad], surfaces: [Mounted]) -> Bool {
  loads.size == surfaces.sum(surface => surface.lattice.strips.size)
    and every surface in surfaces { covers(loads, surface) }
}

// The wing and the tail were solved with the sections and the elements that the design asks for.
pub spec fn is_around(flow: Airflow, glider: Design) -> Bool {
  flow.surfaces.size == 2
    and is_mounted(flow.surfaces[0], :wing, glider.surface(:wing))
    and is_mounted(flow.surfaces[1], :tail, glider.surface(:tail))
    and loads_each_strip(flow.loads, flow.surfaces)
}

// Returns none if the lattice's equations have no solution.
pub fn Airflow.of(glider: Design) -> Airflow? {
  claim if result is some(flow) { is_around(flow, glider) }

  wing = mount(:wing, glider.surface(:wing), glider.wing.incidence)
  tail = mount_tail(glider.tail)
  solve([wing, tail], Planform.of(glider.surface(:wing)).area(), glider.extra_drag_area)
}

fn solve(surfaces: [Mounted], area: F64, extra_drag_area: F64) -> Airflow? {
  claim if result is some(flow) { identical(flow.surfaces, surfaces) }
  claim if result is some(flow) { loads_each_strip(flow.loads, surfaces) }

  core = core_radius(surfaces)
  strengths = try solve_strengths(surfaces, core)
  var flow = Airflow {
    area,
    surfaces: copy surfaces,
    loads: [],
    lift: Response {},
    moment: Response {},
    profile_drag: extra_drag_area / area,
  }

  var first = 0
  for done, surface in surfaces {
    invariant loads_each_strip(flow.loads, surfaces[..done])

    spec before = flow.loads
    rows = surface.lattice.rows
    for index, strip in surface.lattice.strips {
      invariant flow.loads.size == before.size + index
      invariant every i in 0..index {
        is_on(flow.loads[before.size + i], surface, surface.lattice.strips[i])
      }

      elements = surface.lattice.right_half[index * rows..(index + 1) * rows]
      wake = influences(surfaces, surface.part, core, (element, radius) => {
        -vortex.wake_velocity(element, elements[0].control, radius).dot(strip.normal())
      })

      var downwash = Response {}
      for i, strength in strengths { downwash = downwash + strength * wake[i] }
      flow.add_strip(surface, strip, elements, strengths[first..first + rows], downwash)
      first += rows
    }
  }

  flow
}

// Adds the forces on a strip and on its mirror image.
fn Airflow.add_strip(
  edit self,
  surface: Mounted,
  strip: Strip,
  elements: [Element],
  strengths: [Response],
  downwash: Response,
) {
  both_widths = 2.0 * strip.projected_width()
  var circulation = Response {}
  for i, element in elements {
    lift = strengths[i] * (2.0 * both_widths / @area)
    @lift = @lift + lift
    @moment = @moment - lift * ((element.left.x + element.right.x) / 2.0)
    circulation = circulation + strengths[i]
  }

  section = surface.section
  chord = (strip.inner.chord + strip.outer.chord) / 2.0
  @moment.base += section.cm * chord * chord * both_widths / @area
  if surface.flap is some(hinged) {
    @moment.per_tail -= hinged.cm_drop.to_radians() * chord * chord * both_widths / @area
  }

  @profile_drag += section.cd * chord * 2.0 * strip.width() / @area

  cl = circulation * (2.0 / strip.middle.chord)
  @loads.push(StripLoad { part: surface.part, strip, section, cl, downwash })
}

// Returns the strength of each element of the right halves, in order. The flight is symmetric, so
// an element's image has the same strength, which halves the unknowns.
fn solve_strengths(surfaces: [Mounted], core: F64) -> List<Response>? {
  var system = List<List<F64>>()
  for surface in surfaces {
    mesh = surface.lattice
    system.append(parallel.filled_by(mesh.right_half.size, i => {
      strip = mesh.strips[i / mesh.rows]
      control = mesh.right_half[i].control
      normal = strip.normal()
      inflow = surface.inflow(strip)
      influences(surfaces, surface.part, core, (element, radius) => {
        vortex.velocity(element, control, radius).dot(normal)
      }) + [-inflow.base, -inflow.per_body, -inflow.per_tail]
    }))
  }

  [base, per_body, per_tail] = try equations.solve(system, 3) else panic("there are three sides")
  List.filled_by(base.size, i => {
    Response { base: base[i], per_body: per_body[i], per_tail: per_tail[i] }
  })
}

// The angle in radians at which the oncoming air meets a strip's line of zero lift. Dihedral tilts
// the strip, which then feels only part of a change in pitch. A hinge tilts with the strip, so an
// elevator loses nothing.
fn Mounted.inflow(self, strip: Strip) -> Response {
  per_pitch = strip.normal().z.to_radians()
  Response {
    base: per_pitch * @incidence + (strip.middle.twist - @section.zero_lift_angle).to_radians(),
    per_body: per_pitch,
    per_tail: match @part {
      :wing => 0.0
      :tail => if @flap is some(hinged) { hinged.zero_lift_drop.to_radians() } else { per_pitch }
    },
  }
}

// Returns the effect on a point of `target` of each element, together with its image. `effect` is
// given the core radius to use, which is 0 within a surface.
fn influences(
  surfaces: [Mounted],
  target: Part,
  core: F64,
  effect: fn(Element, F64) -> F64,
) -> List<F64> {
  var effects = List<F64>()
  for source in surfaces {
    radius = if source.part == target { 0.0 } else { core }
    for i, right in source.lattice.right_half {
      effects.push(effect(right, radius) + effect(source.lattice.left_half[i], radius))
    }
  }

  effects
}

// Cores of this size just merge into a smooth sheet. All have the same size, so that the vortices
// which two strips trail from their shared edge still cancel.
fn core_radius(surfaces: [Mounted]) -> F64 {
  var widest = 0.0
  for surface in surfaces {
    for strip in surface.lattice.strips { widest = max(widest, strip.width()) }
  }

  0.7 * widest
}
