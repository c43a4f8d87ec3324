import ./creation { create_sky }

fn year_of_outlooks(seed: Int) -> List<Outlook> {
  sky = create_sky(seed)
  birth_chart = sky.chart(350_000)
  List.filled_by(360, day => outlook(omens(sky.chart(360_000 + day), birth_chart), Weights {}))
}

test "a year has at least a month of each kind of luck" {
  outlooks = year_of_outlooks(each(1..=8))
  for luck in Luck.all {
    expect outlooks.count(outlook => outlook.luck() == luck) >= 30
  }
}

test "she seldom heeds the same influences two days running" {
  days = year_of_outlooks(each(1..=8)).map(day => day.heeded.map(omen => omen.influence()))
  expect List.filled_by(359, day => days[day] == days[day + 1]).count(same => same) < 60
}

test "with enough weight, any omen is the first that she heeds" (seed: Int, day: i32) {
  sky = create_sky(seed)
  all_omens = omens(sky.chart(day), sky.chart(0))
  for omen in all_omens {
    weights = Weights { misses: Map.of_pairs([(omen.influence(), u32(9))]) }
    expect outlook(all_omens, weights).heeded[0].influence() == omen.influence()
  }
}

expect outlook([], Weights {}).luck() == :mixed

test "the ill omens are squares, oppositions, retrogrades and harsh conjunctions" (
  seed: Int,
  day: i32,
) {
  sky = create_sky(seed)
  harsh = sky.bodies.filter(body => body.figure.is_harsh).map(body => body.first_name)
  for omen in omens(sky.chart(day), sky.chart(0)) {
    influence = omen.influence()
    is_ill = influence.manner is :angle(:square) | :angle(:opposite) | :retrograde
      or (influence.manner == :angle(:conjunct) and harsh.has(influence.body))
    expect omen.is_fair() != is_ill
  }
}

test "a day is good or bad only if one side has more than twice the force" {
  expect [(5, 2), (4, 2), (2, 4), (2, 5), (1, 0), (0, 1)].map(
    ((fair, ill)) => Outlook { fair, ill }.luck()
  ) == [:good, :mixed, :mixed, :bad, :good, :bad]
}

test "she heeds the three most forceful omens that differ in body and topic" (
  seed: Int,
  day: i32,
  misses: [u8; 8],
) {
  sky = create_sky(seed)
  var left = omens(sky.chart(day), sky.chart(0)), weights = Weights {}
  for index, omen in left.first_items(8) { weights.misses[omen.influence()] = misses[index] }
  found = outlook(left, weights)
  for heeded in found.heeded {
    expect left.has(heeded) and left.all(omen => weights.force(omen) <= weights.force(heeded))
    left.retain(
      omen => omen.topic() != heeded.topic() and omen.influence().body != heeded.influence().body
    )
  }

  expect found.heeded.size == 3 or (found.heeded.size < 3 and left.is_empty())
  expect found.fair == found.heeded.filter(omen => omen.is_fair()).sum(omen => weights.force(omen))
  expect found.ill
    == found.heeded.filter(omen => not omen.is_fair()).sum(omen => weights.force(omen))
}
