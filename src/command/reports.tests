// The whole report and history that the command prints for sound files.
import random
import server/scenarios { CommandResult, run_command }
import ../main { basic_school, expect_answer, with_example, with_files }
import ../model_files { random_sample, saved }
import ../model_report { date_text, expected_row, expected_standings }

fn expect_models_report(seed: u64, has_limits: Bool) {
  var rng = random.new(seed)
  sample = random_sample(edit rng, has_limits)
  (school_text, log_text) = (saved(edit rng, sample.school), saved(edit rng, sample.log))
  today = date_text(sample.model.today)
  (on, as_of) = if has_limits { ("--on {today}", "As of {today}\n") } else { ("", "") }
  standings = as_of + expected_standings(sample.model, sample.order, sample.logged)
  with_files(school_text, log_text, () => {
    expect run_command("{on} school lessons") == CommandResult { stdout: standings }

    output = run_command("--history {on} school lessons").stdout
    expect output.ends_with("\n{standings}")
    rows = output.trim_suffix("\n{standings}").lines().map(row => row.words().list().join(" "))
    expect rows == sample.logged.map(entry => expected_row(entry, sample.order))
  })
}

test "a random school's report and history are the model's" (seed: u64) with scenarios {
  expect_models_report(seed, has_limits: false)
}

test "so are those of a school with limits, on a given day" (seed: u64) with scenarios {
  expect_models_report(seed, has_limits: true)
}

test "the example's report" with scenarios {
  expected = """
    Can do without help: moving-off, hill-start

    moving-off: independent
      Earned on 2027-01-02 09:20, with 2 successes
      Successes that don't count: 1 with help

    mirrors: practicing
      Set back by the critical fault in mirrors on 2027-01-05 10:00
      Successes that count: 1 (needs 2)
      Successes that don't count: 2 lost to a critical fault

    hill-start: independent
      Earned on 2027-01-03 16:10, with 2 successes
      Ignored as already entered: line 12

    junction: practicing
      Set back by the critical fault in mirrors on 2027-01-05 10:00
      Waiting for: mirrors
      Successes that count: 0 (needs 3)
      Still to be seen in: traffic
      Successes that don't count: 1 ahead of a prerequisite, 3 lost to a critical fault

    roundabout: practicing
      Set back by the critical fault in mirrors on 2027-01-05 10:00
      Waiting for: junction
      Successes that count: 0 (needs 2)
      Still to be seen in: traffic, dark
      Successes that don't count: 2 lost to a critical fault

    """
  with_example(() => {
    expect run_command("school lessons") == CommandResult { stdout: expected }
  })
}

test "the example in README.md prints what it shows" with scenarios {
  school_text = """
    conditions dark traffic

    maneuver mirrors
      successes 2

    maneuver junction
      successes 2
      builds-on mirrors
      seen-in traffic

    maneuver parking
      successes 2
    """
  log_text = """
    2027-01-04 09:00 mirrors  success  unaided
    2027-01-04 09:10 mirrors  success  unaided
    2027-01-04 09:20 junction success  unaided
    2027-01-04 09:30 junction success  unaided traffic
    2027-01-04 09:40 parking  success  prompted
    2027-01-04 09:50 parking  success  unaided
    2027-01-04 10:00 parking  success  unaided
    2027-01-05 10:00 mirrors  critical assisted traffic note missed a cyclist
    """
  stdout = """
    Can do without help: parking

    mirrors: introduced
      Set back by the critical fault in mirrors on 2027-01-05 10:00
      Successes that count: 0 (needs 2)
      Successes that don't count: 2 lost to a critical fault
      Latest note (2027-01-05 10:00): missed a cyclist

    junction: practicing
      Set back by the critical fault in mirrors on 2027-01-05 10:00
      Waiting for: mirrors
      Successes that count: 0 (needs 2)
      Still to be seen in: traffic
      Successes that don't count: 2 lost to a critical fault

    parking: independent
      Earned on 2027-01-04 10:00, with 2 successes
      Successes that don't count: 1 with help

    """
  expect_answer(school_text, log_text, CommandResult { stdout })
}

test "help shows in the history and the report once a maneuver is earned" with scenarios {
  school_text = "maneuver mirrors\n  successes 2\n  lapse-failures 1\n"
  log_text = """
    2027-01-03 09:00 mirrors success prompted
    2027-01-04 09:00 mirrors success unaided
    2027-01-04 09:10 mirrors success unaided
    2027-01-05 09:00 mirrors success assisted note took the wheel
    2027-01-05 09:00 mirrors success assisted
    2027-01-05 09:10 mirrors success unaided
    2027-01-05 09:20 mirrors failure assisted
    2027-01-05 09:30 mirrors success prompted
    """
  stdout = """
    line 1  2027-01-03 09:00  mirrors  success  doesn't count: help was given
    line 2  2027-01-04 09:00  mirrors  success  counts
    line 3  2027-01-04 09:10  mirrors  success  counts, and earns independence
    line 4  2027-01-05 09:00  mirrors  success  still independent (help was given)  took the wheel
    line 5  2027-01-05 09:00  mirrors  success  ignored: already entered
    line 6  2027-01-05 09:10  mirrors  success  still independent
    line 7  2027-01-05 09:20  mirrors  failure  one failure too many: lapses
    line 8  2027-01-05 09:30  mirrors  success  still lapsed (help was given)

    Can do without help: nothing yet

    mirrors: lapsed
      Earned on 2027-01-04 09:10, with 2 successes
      Lapsed on 2027-01-05, through failures
      Refresher successes: 0 (needs 2)
      Ordinary failures since then: 1
      Successes with help since then: 2
      Successes that don't count: 1 with help
      Ignored as already entered: line 5
      Latest note (2027-01-05 09:00): took the wheel

    """
  expect_answer(school_text, log_text, CommandResult { stdout }, "--history")
}

test "prerequisites are moved ahead in the order that builds-on lists them" with scenarios {
  school_text = """
    conditions dark traffic
    maneuver roundabout
      successes 3
      builds-on steering, mirrors
      seen-in traffic dark
    maneuver parking
      successes 2
    maneuver mirrors
      successes 2
    maneuver steering
      successes 2
    """
  log_text = "2027-01-04 09:00 mirrors introduced\n"
  stdout = """
    Can do without help: nothing yet

    steering: not introduced
      Successes that count: 0 (needs 2)

    mirrors: introduced
      Successes that count: 0 (needs 2)

    roundabout: not introduced
      Waiting for: steering, mirrors
      Successes that count: 0 (needs 3)
      Still to be seen in: traffic, dark

    parking: not introduced
      Successes that count: 0 (needs 2)

    """
  expect_answer(school_text, log_text, CommandResult { stdout })
}

test "attempts at one time are taken as written, and a fault names all that it sets back"
    with scenarios {
  school_text = """
    maneuver mirrors
      successes 2
    maneuver junction
      successes 2
      builds-on mirrors
    maneuver merging
      successes 2
      builds-on junction
    maneuver parking
      successes 2
    """
  log_text = """
    2027-01-04 09:00 mirrors failure unaided
    2027-01-04 09:05 mirrors success unaided
    2027-01-04 09:10 junction success unaided
    2027-01-04 09:10 mirrors success unaided
    2027-01-04 09:20 junction success unaided
    2027-01-04 09:30 junction success unaided
    2027-01-04 09:30 merging success unaided
    2027-01-04 09:40 parking success unaided
    2027-01-04 09:50 parking success unaided
    2027-01-05 10:00 mirrors critical prompted
    """
  stdout = """
    line 1   2027-01-04 09:00  mirrors   failure   no success to cancel
    line 2   2027-01-04 09:05  mirrors   success   counts
    line 3   2027-01-04 09:10  junction  success   doesn't count: a prerequisite isn't independent
    line 4   2027-01-04 09:10  mirrors   success   counts, and earns independence
    line 5   2027-01-04 09:20  junction  success   counts
    line 6   2027-01-04 09:30  junction  success   counts, and earns independence
    line 7   2027-01-04 09:30  merging   success   counts
    line 8   2027-01-04 09:40  parking   success   counts
    line 9   2027-01-04 09:50  parking   success   counts, and earns independence
    line 10  2027-01-05 10:00  mirrors   critical  starts over, and sets back junction, merging

    Can do without help: parking

    mirrors: introduced
      Set back by the critical fault in mirrors on 2027-01-05 10:00
      Successes that count: 0 (needs 2)
      Successes that don't count: 2 lost to a critical fault

    junction: practicing
      Set back by the critical fault in mirrors on 2027-01-05 10:00
      Waiting for: mirrors
      Successes that count: 0 (needs 2)
      Successes that don't count: 1 ahead of a prerequisite, 2 lost to a critical fault

    merging: practicing
      Set back by the critical fault in mirrors on 2027-01-05 10:00
      Waiting for: junction
      Successes that count: 0 (needs 2)
      Successes that don't count: 1 lost to a critical fault

    parking: independent
      Earned on 2027-01-04 09:50, with 2 successes

    """
  expect_answer(school_text, log_text, CommandResult { stdout }, "--history")
}

test "help at an earned maneuver stays marked in the history after a critical fault"
    with scenarios {
  school_text = basic_school(["mirrors"])
  log_text = """
    2027-01-04 09:00 mirrors success unaided
    2027-01-04 09:10 mirrors success unaided
    2027-01-04 09:20 mirrors success assisted
    2027-01-04 09:30 mirrors critical unaided
    2027-01-05 09:00 mirrors success unaided
    2027-01-05 09:10 mirrors success unaided
    """
  stdout = """
    line 1  2027-01-04 09:00  mirrors  success   counts
    line 2  2027-01-04 09:10  mirrors  success   counts, and earns independence
    line 3  2027-01-04 09:20  mirrors  success   still independent (help was given)
    line 4  2027-01-04 09:30  mirrors  critical  starts over
    line 5  2027-01-05 09:00  mirrors  success   counts
    line 6  2027-01-05 09:10  mirrors  success   counts, and earns independence

    Can do without help: mirrors

    mirrors: independent
      Earned on 2027-01-05 09:10, with 2 successes
      Successes that don't count: 2 lost to a critical fault

    """
  expect_answer(school_text, log_text, CommandResult { stdout }, "--history")
}

test "successes that don't count are tallied under each of the five reasons" with scenarios {
  school_text = """
    maneuver mirrors
      successes 2
    maneuver junction
      successes 2
      builds-on mirrors
      lapse-days 10
    """
  log_text = """
    2027-01-04 09:00 junction success unaided
    2027-01-04 09:05 junction success prompted
    2027-01-04 09:10 mirrors success unaided
    2027-01-04 09:20 mirrors success unaided
    2027-01-04 09:30 junction success unaided
    2027-01-15 09:00 junction success unaided
    2027-01-15 09:10 junction failure unaided
    2027-01-15 09:20 junction success unaided
    2027-01-15 09:30 junction critical unaided
    2027-01-16 09:00 junction success unaided
    2027-01-16 09:10 junction success unaided
    """
  stdout = """
    As of 2027-01-16
    Can do without help: mirrors, junction

    mirrors: independent
      Earned on 2027-01-04 09:20, with 2 successes

    junction: independent
      Earned on 2027-01-16 09:10, with 2 successes
      Good through 2027-01-26
      Successes that don't count: 1 with help, 1 ahead of a prerequisite, 1 canceled by a failure, 1 lost to a critical fault, 1 expired

    """
  expect_answer(school_text, log_text, CommandResult { stdout }, "--on 2027-01-16")
}

test "a byte-order mark, and any mix of separators and line endings, are read" with scenarios {
  school_text =
    "\u{feff}conditions dark,rain\r\nmaneuver\tmirrors\r\n\tsuccesses 2\r\n\tseen-in dark,,rain\r\n"
  log_text = "\u{feff}2027-01-04,09:00,mirrors,success,unaided,dark,rain # smooth\r"
    + "2027-01-04\t09:00:00\tmirrors success unaided rain, dark\r\n"
    + " , \r\n"
    + "2027-01-04 09:00:20 mirrors success unaided"
  stdout = """
    Can do without help: mirrors

    mirrors: independent
      Earned on 2027-01-04 09:00:20, with 2 successes
      Ignored as already entered: line 2

    """
  expect_answer(school_text, log_text, CommandResult { stdout })
}
