// Entries that are mistyped, clash or run on from other text, and how the command refuses them.
import random
import server/scenarios { run_command, write_file }
import ../attempt { Attempt }
import ../main {
  basic_school, example_school, expect_answer, expect_refusal, refusal, with_example,
}
import ../model_files { pick, random_sample, saved }
import ../model_report { Logged, short_time }

fn runs_on(start: Str) -> Text {
  "the attempt at {start} comes after other text, so give it a line of its own"
}

// What's wrong with entering `slip` below the attempts `above`, which don't have the same entry.
fn expected_clash(above: [Logged], slip: Attempt) -> Text? {
  var nearest: Logged? = none
  for entry in above {
    if (entry.attempt.maneuver, entry.attempt.at) == (slip.maneuver, slip.at) {
      return "line {entry.line} says something else about this maneuver at this time"
    }

    if entry.effect != :repeated { nearest = entry }
  }

  other = try nearest
  if other.attempt.at <= slip.at { return none }
  "this attempt happened before the one on line {other.line}, at {short_time(other.attempt.at)}"
}

test "a mistyped fault anywhere in a log is named, and there's no report" (seed: u64)
    with scenarios {
  var rng = random.new(seed)
  sample = random_sample(edit rng)
  var mistakes: List<Text> = [
    "2030-01-01 09:00 M0 critical unaided",
    "2030-01-01 09:00 m0 critcal unaided",
    "2030-01-01 09:00 m0 critical",
    "2030-01-01 09:00 m0 critical unaided fog",
    "2030-01-01 09:00 m0 introduced critical",
    "2030-01-01 m0 critical unaided",
    "2030-13-01 09:00 m0 critical unaided",
    "critical",
  ]

  // After an attempt, a fault can also come too late, or contradict it.
  at = rng.between(0, sample.log.size)
  if sample.logged.last_where(entry => entry.line <= at)?.attempt is some(last) {
    mistakes.push("2026-01-01 09:00 m0 critical unaided")
    if last.outcome != :critical {
      mistakes.push("{short_time(last.at)} {last.maneuver} critical unaided")
    }
  }

  mistake = pick(edit rng, mistakes)
  school_text = saved(edit rng, sample.school)
  log_text = saved(edit rng, sample.log[..at] + [mistake] + sample.log[at..])
  expect_refusal(school_text, log_text, "lessons", at + 1)
}

test "an attempt that's out of order names the one with the mistyped year" with scenarios {
  log_text = """
    2027-01-04 09:00 junction success unaided
    2072-01-04 09:10 junction success unaided
    2027-01-04 09:00 junction success unaided
    2027-01-05 09:00 junction introduced
    2027-01-05 09:10 junction critical unaided
    """
  message = "this attempt happened before the one on line 2, at 2072-01-04 09:10"
  expect_answer(basic_school(["junction"]), log_text, refusal("lessons", 5, message))
}

test "an entry that disagrees names the line where it was first entered" with scenarios {
  log_text = """
    # Monday
    2027-01-04 09:00 junction success unaided
    2027-01-04 09:00 junction success unaided
    2027-01-04 09:20 junction failure unaided
    2027-01-04 09:00 junction success prompted
    """
  message = "line 2 says something else about this maneuver at this time"
  expect_answer(basic_school(["junction"]), log_text, refusal("lessons", 5, message))
}

test "an entry that clashes with another, anywhere in a log, is named with it" (seed: u64)
    with scenarios {
  var rng = random.new(seed)
  sample = random_sample(edit rng)
  at = rng.between(0, sample.log.size)
  above = sample.logged.filter(entry => entry.line <= at)
  earlier = rng.choice(above)?.attempt else return

  // No other entry is in the rain, so this is never just a repeat.
  slip = Attempt {
    ..earlier,
    at: earlier.at - 10s * rng.below(2),
    maneuver: pick(edit rng, [earlier.maneuver, "m0"]),
    conditions: ["rain"],
  }

  message = expected_clash(above, slip) else return
  line = "{short_time(slip.at)} {slip.maneuver} {slip.outcome.name} {slip.help.name} rain"
  school_text = saved(edit rng, ["conditions rain"] + sample.school)
  log_text = saved(edit rng, sample.log[..at] + [line] + sample.log[at..])
  expect_answer(school_text, log_text, refusal("lessons", at + 1, message))
}

test "a critical fault that runs on from a note or a comment is refused" with scenarios {
  (joined, start) = each(
    (
      "2027-01-04 09:20 junction failure unaided note stalled2027-01-05 10:00 mirrors critical assisted",
      "2027-01-05 10:00",
    ),
    ("# end of lesson 12027-01-05 10:00:30, mirrors\tcritical assisted", "2027-01-05 10:00:30"),
  )
  log_text = """
    2027-01-04 09:00 mirrors success unaided
    2027-01-04 09:10 mirrors success unaided
    {joined}
    {each("", "2027-01-05 10:10 junction success unaided")}
    """
  school_text = basic_school(["mirrors", "junction"])
  expect_answer(school_text, log_text, refusal("lessons", 3, runs_on(start)))
}

test "a curriculum's comment may quote an attempt" with scenarios {
  with_example(() => {
    write_file("quoting", concat([
      example_school,
      "# added after 2027-01-05 10:00 mirrors critical assisted\n",
    ]))
    expect run_command("quoting lessons") == run_command("school lessons")
  })
}

test "a line that's out of order is refused for that, though an attempt runs on from it"
    with scenarios {
  log_text = """
    2027-01-04 09:10 mirrors success unaided
    2027-01-04 09:00 mirrors failure unaided note stalled2027-01-05 10:00 mirrors critical assisted
    """
  message = "this attempt happened before the one on line 1, at 2027-01-04 09:10"
  expect_answer(basic_school(["mirrors"]), log_text, refusal("lessons", 2, message))
}
