// Mistakes in a curriculum's requirements and conditions, and how the command refuses them.
import random
import server/scenarios { CommandResult }
import ../main { basic_school, example_lessons, expect_answer, expect_refusal, refusal }
import ../model_files { pick, random_sample, saved }

fn reserved(word: Str) -> Text {
  "a condition can't be called {word}, since the log uses that word"
}

test "a mistyped requirement anywhere in a curriculum is named, and there's no report" (seed: u64)
    with scenarios {
  var rng = random.new(seed)
  lines = random_sample(edit rng).school
  mistakes: List<Text> = [
    "builds_on m0", "Seen-in dark", "seen-in", "dark", "conditions", "maneuver",
  ]
  mistake = pick(edit rng, mistakes)
  at = rng.between(0, lines.size)
  school_text = saved(edit rng, lines[..at] + [mistake] + lines[at..])
  expect_refusal(school_text, example_lessons, "school", at + 1)
}

test "a conditions line under a maneuver isn't taken for the school's, and passed over"
    with scenarios {
  school_text = """
    conditions dark rain
    maneuver night-driving
      successes 2
      conditions dark
    """
  log_text = """
    2027-01-04 09:00 night-driving success unaided
    2027-01-04 09:10 night-driving success unaided
    """
  expect_refusal(school_text, log_text, "school", 4)
}

test "a conditions line anywhere below the first maneuver is named" (seed: u64) with scenarios {
  var rng = random.new(seed)
  lines = random_sample(edit rng).school
  first = lines.find_where(line => line.contains("maneuver")) else panic("a school has a maneuver")
  at = rng.between(first + 1, lines.size)
  school_text = saved(edit rng, lines[..at] + ["conditions dark"] + lines[at..])
  expect_refusal(school_text, example_lessons, "school", at + 1)
}

test "help or a fault can't pass for a condition" with scenarios {
  word = each("prompted", "critical")
  log_text = """
    2027-01-04 09:00 junction success unaided {word}
    2027-01-04 09:10 junction success unaided {word}
    """
  school_text = "conditions dark {word}\n" + basic_school(["junction"])
  expect_answer(school_text, log_text, refusal("school", 1, reserved(word)))
}

test "a condition with one of the log's words is refused at its own line" with scenarios {
  school_text = "conditions dark\n\nconditions rain critical\n" + basic_school(["junction"])
  expect_answer(school_text, "", refusal("school", 3, reserved("critical")))
}

test "a condition can't be called note" with scenarios {
  school_text = "conditions dark note\n" + basic_school(["mirrors"])
  expect_answer(school_text, "", refusal("school", 1, reserved("note")))
}

test "only the log's exact words are barred, and only for conditions" with scenarios {
  school_text = """
    conditions unprompted critical-junction
    maneuver assisted
      successes 2
      seen-in critical-junction
    """
  log_text = """
    2027-01-04 09:00 assisted success unaided unprompted
    2027-01-04 09:10 assisted success unaided critical-junction
    """
  stdout = """
    Can do without help: assisted

    assisted: independent
      Earned on 2027-01-04 09:10, with 2 successes

    """
  expect_answer(school_text, log_text, CommandResult { stdout })
}

test "a circle of prerequisites is refused at its first maneuver" with scenarios {
  school_text = """
    maneuver mirrors
      successes 2
    maneuver junction
      successes 2
      builds-on mirrors merging
    maneuver merging
      successes 2
      builds-on junction
    """
  message = "the maneuver junction builds on itself: \"junction -> merging -> junction\""
  expect_answer(school_text, "", refusal("school", 3, message))
}
