// Where a # starts a comment, in either file, and where the command refuses it.
import random
import server/scenarios { CommandResult }
import ../main { basic_school, expect_answer, refusal }
import ../model_files { pick, random_sample, saved }

const needs_space = "a comment needs a space before its #, and a name can't have one"

// Puts a # straight after some character of a word, and returns that line's number.
fn slip_in_hash(edit rng: random.Rng, edit lines: List<Text>) -> Int? {
  var places = List<(Int, Int)>()
  for index, line in lines {
    for at, byte in line.cut('#').0.bytes {
      if byte is not ' ' | '\t' | ',' { places.push((index, at + 1)) }
    }
  }

  (index, at) = try rng.choice(places)
  lines[index].insert(at, pick(edit rng, ["#", "#1", "# "]))
  index + 1
}

test "a comment that's set off may hold any #" with scenarios {
  school_text = """
    #see route#1
    conditions dark rain,# not fog
    maneuver junction\t#the#big#one
      successes 2
      seen-in dark rain
    """
  log_text = """
    2027-01-04 09:00 junction success unaided dark #1 of 2, on route#1
      ## no rain today
    2027-01-04 09:10 junction success unaided dark,#rain
    """
  stdout = """
    Can do without help: nothing yet

    junction: practicing
      Successes that count: 2 (needs 2)
      Still to be seen in: rain

    """
  expect_answer(school_text, log_text, CommandResult { stdout })
}

test "a # inside a name doesn't drop the conditions after it" with scenarios {
  school_text = """
    conditions zone#1 dark
    maneuver junction
      successes 2
      seen-in zone#1 dark
    """
  log_text = """
    2027-01-04 09:00 junction success unaided zone#1
    2027-01-04 09:10 junction success unaided zone#1
    """
  expect_answer(school_text, log_text, refusal("school", 1, needs_space))
}

test "a # at the end of a word is refused" with scenarios {
  log_text = """
    2027-01-04 09:00 junction success unaided
    2027-01-04 09:10 junction success unaided# smooth
    """
  expect_answer(basic_school(["junction"]), log_text, refusal("lessons", 2, needs_space))
}

test "a # in any word of either file is named, and there's no report" (seed: u64) with scenarios {
  var rng = random.new(seed)
  var sample = random_sample(edit rng)
  expected = if rng.below(2) == 0 and slip_in_hash(edit rng, edit sample.log) is some(line) {
    refusal("lessons", line, needs_space)
  } else {
    line = slip_in_hash(edit rng, edit sample.school) else panic("a school has words")
    refusal("school", line, needs_space)
  }

  expect_answer(saved(edit rng, sample.school), saved(edit rng, sample.log), expected)
}
