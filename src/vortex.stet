// The air's velocity around a horseshoe vortex of unit strength, by the law of Biot and Savart.
//
// A wake is really a smooth sheet. A surface's own controls lie between its trailing vortices, but
// another surface's may fall right beside one, where the velocity has no limit. `core` is the
// radius over which a trailing vortex is spread for those, and 0 leaves it a line.
import math { pi }
import vectors { vec3 }
import ./lattice { Element, Point }

pub fn velocity(element: Element, at: Point, core: F64) -> Point {
  from_left = at - element.left
  from_right = at - element.right
  (bound(from_left, from_right) + trailing(from_right, core) - trailing(from_left, core)) / (4 * pi)
}

// The velocity far behind the glider, at the same y and z as `at`.
pub fn wake_velocity(element: Element, at: Point, core: F64) -> Point {
  (swirl(at - element.right, core) - swirl(at - element.left, core)) / (2 * pi)
}

// The segment across the element, given the offsets from its ends. This form gives 0 in line with
// the segment, where the textbook's divides 0 by 0.
fn bound(from_left: Point, from_right: Point) -> Point {
  left = from_left.length()
  right = from_right.length()
  from_left.cross(from_right)
    * ((left + right) / (left * right * (left * right + from_left.dot(from_right))))
}

// A vortex that runs aft without end, given the offset from its start.
fn trailing(offset: Point, core: F64) -> Point {
  swirl(offset, core) * (1.0 + offset.x / offset.length())
}

// Circles the x axis, at a speed of one over the distance outside the core.
fn swirl(offset: Point, core: F64) -> Point {
  squared = offset.y * offset.y + offset.z * offset.z
  if core == 0.0 { return vec3(0.0, -offset.z, offset.y) / squared }
  if squared == 0.0 { return vec3(0.0, 0.0, 0.0) }
  vec3(0.0, -offset.z, offset.y) * (core_factor(squared / (core * core)) / squared)
}

// Scales the speed, by the square of the distance in core radii. It rises from 0, overshoots and
// settles at 1. The overshoot makes up for what's lost in the middle: a core without one weakens
// the downwash at the tail, which puts the neutral point too far aft.
fn core_factor(squared: F64) -> F64 { 1.0 - (1.0 - 2.0 * squared) * (-squared).exp() }
