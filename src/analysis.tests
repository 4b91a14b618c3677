import ./balance { Range }
import ./samples { balanced }

test "each balance point gets its verdict, and the ends of the safe range are safe" {
  safe: SafeRange = :found(Range { forward: 330.0, aft: 360.0 })
  verdicts = [329, 330, 360, 361, 369, 370, 371].map(x => judge(balanced(500, x), 370.0, safe))
  expect verdicts == [:nose_heavy, :safe, :safe, :tail_heavy, :tail_heavy, :unstable, :unstable]
}

test "a glider with no safe range is still labeled unstable" {
  expect judge(balanced(500, 371), 370.0, :lacking(:always_stalled)) == :unstable
  expect judge(balanced(500, 350), 370.0, :lacking(:always_stalled)) == :no_safe_range
}
