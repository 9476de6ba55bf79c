fn diamond() -> Curriculum {
  var school = Curriculum.new(["dark"])
  school.add("clutch", 2)
  school.add("mirrors", 2)
  school.add("hill-start", 2, builds_on: ["clutch"])
  school.add("junction", 2, builds_on: ["clutch", "mirrors"])
  school.add("roundabout", 2, builds_on: ["junction"], seen_in: ["dark"])
  school
}

test "a maneuver supports those that build on it, directly or through others" {
  school = diamond()
  expect school.resting_on(school.id_of("clutch")) == [true, false, true, true, true]
  expect school.resting_on(school.id_of("mirrors")) == [false, true, false, true, true]
  expect school.resting_on(school.id_of("roundabout")) == [false, false, false, false, true]
}

test "a maneuver that's refused isn't added" {
  var school = diamond()
  expect school.add("clutch", 2) fails :defined_twice("clutch")
  expect school.add("parking", 1) fails :too_few_successes(1)
  expect school.add("parking", 2, builds_on: ["parking"]) fails :unknown_maneuver("parking")
  expect school.add("parking", 2, seen_in: ["fog"]) fails :unknown_condition("fog")
  expect school.maneuvers == diamond().maneuvers
  expect school.id_of("parking") fails :unknown_maneuver("parking")
}

test "no condition may have one of the log's words, though a maneuver may" {
  word =
    each("introduced", "success", "failure", "critical", "unaided", "prompted", "assisted", "note")
  expect Curriculum.new(["dark", word]) fails :reserved_condition(word)

  var school = Curriculum.new([word.upper_ascii(), "{word}s", "un{word}"])
  school.add(word, 2, seen_in: ["{word}s"])
  expect school.conditions.size == 3
}

test "a requirement that's listed twice is kept once" {
  var school = diamond()
  school.add("parking", 3, builds_on: ["mirrors", "mirrors"], seen_in: ["dark", "dark"])
  expect school.maneuvers[school.id_of("parking")]
    == Maneuver { name: "parking", successes_needed: 3, conditions: ["dark"], prerequisites: [1] }
}

test "a limit is from 1 to 9999" {
  var school = diamond()
  bad = each(-1, 0, 10_000)
  expect school.add("parking", 2, lapse_days: bad) fails :bad_limit(bad)
  expect school.add("parking", 2, lapse_days: 1, lapse_failures: bad) fails :bad_limit(bad)
  expect school.maneuvers == diamond().maneuvers

  school.add("parking", 2, lapse_days: 9999, lapse_failures: 1)
  parking = school.maneuvers[school.id_of("parking")]
  expect parking.lapse_days == 9999 and parking.lapse_failures == 1
}
