import ./calendar { Day }
import ./creation { create_sky }

fn harmony_of(sky: Sky, one: Day, other: Day) -> Int? {
  harmony(contacts(sky.chart(one), sky.chart(other)))
}

test "the verdict doesn't depend on who is named first" (seed: Int, one: Day, other: Day) {
  sky = create_sky(seed)
  expect harmony_of(sky, one, other) == harmony_of(sky, other, one)
}

test "each verdict comes up, and none comes up half the time" {
  sky = create_sky(each(1, 2, 7))
  var counts = Map<Text, Int>()
  for pair in 0..300 {
    counts.increment(verdict(harmony_of(sky, pair * 37, pair * 101 + 500)))
  }

  // A small sky can leave two charts with no angle at all, but that verdict needn't come up.
  _ = counts.swap_remove(verdict(none))
  expect counts.size == 5 and counts.all((_, count) => count < 150)
}
