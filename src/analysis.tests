import ./gliders
import ./samples

fn is_said_to_overlap(wing: design.Surface, tail: design.Surface) -> Bool {
  var glider = samples.trainer()
  glider.surface(:wing) = wing
  glider.surface(:tail) = tail
  _ = analyze(glider) catch e { return e.message.contains("overlap") }
  false
}

test "surfaces that touch never overlap, and do when they're 0.001 mm closer, whichever is ahead" {
  overlap = each(0, 1)
  for seed in 0..2000 {
    (front, back) = gliders.touching(seed, overlap)
    expect is_said_to_overlap(front, back) == (overlap > 0)
    expect is_said_to_overlap(back, front) == (overlap > 0)
  }
}
