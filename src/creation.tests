import ./calendar { Day }

test "every sky has a ruler for each topic, and no name twice" (seed: Seed) {
  sky = create_sky(seed)
  expect Topic.all.all(topic => sky.bodies.any(body => body.figure.topic == topic))
  expect Set.of(sky.bodies.map(body => body.first_name) + [sky.world]).size == sky.bodies.size + 1
  expect Set.of(sky.constellations.map(each => each.sign)).size == sky.constellations.size
  expect Set.of(sky.calendar.months).size == 12
}

test "a seed always makes the same sky, and the next seed makes another" (seed: i32) {
  expect create_sky(seed) == create_sky(seed)
  expect create_sky(seed).bodies != create_sky(Int(seed) + 1).bodies
}

test "every planet runs backward at times, and the sun and moons never do" (seed: Seed) {
  for body in create_sky(seed).bodies {
    backward_days = List.filled_by(720, day => day).count(day => body.orbit.is_retrograde(day))
    expect (backward_days > 0) == body.figure.is_planet()
  }
}

test "each body is inside the constellation that's named for it" (seed: Seed, day: Day) {
  sky = create_sky(seed)
  for position in sky.chart(day) {
    index = sky.constellations.find(position.constellation) else panic("it's not in this sky")
    expect position.constellation.start <= position.degree < sky.end_of(index)
  }
}

test "a moon goes through its phases in order" {
  sky = create_sky(7)
  var phases = List.filled_by(40, day => sky.phase(sky.bodies[1], day).name)
  phases.dedup()
  expect phases.size >= 4
  expect "new waxing full waning ".repeat(3).contains(phases.join(" "))
}

// It's proved that no command makes a phrase stand for two bodies. This is where that starts.
test "no name or title in a new sky belongs to two bodies, in any letter case" (seed: Seed) {
  phrases = create_sky(seed).bodies.flat_map(body => [
    body.first_name.lower_ascii(),
    body.figure.title.trim_prefix("the ").lower_ascii(),
  ])

  expect Set.of(phrases + ["moon"]).size == phrases.size + 1
}
