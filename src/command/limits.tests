// What the command makes of lapse-days and lapse-failures: lapses, holds, refreshers and expiry.
import server/scenarios { CommandResult }
import ../main { expect_answer, refusal }

// Everything here builds on mirrors, which lapses ten days before merging does.
const lapsing_school = """
  conditions dark
  maneuver mirrors
    successes 2
    seen-in dark
    lapse-days 30
  maneuver junction
    successes 2
    builds-on mirrors
  maneuver roundabout
    successes 2
    builds-on junction
  maneuver merging
    successes 2
    builds-on mirrors
    lapse-days 40
  """

// By the end of this log, mirrors has lapsed, and has one refresher success.
const lapsing_log = """
  2027-01-04 09:00 mirrors success unaided dark
  2027-01-04 09:10 mirrors success unaided
  2027-01-04 09:20 junction success unaided
  2027-01-04 09:30 junction success unaided
  2027-01-04 09:40 roundabout success unaided
  2027-01-04 09:50 merging success unaided
  2027-01-04 10:00 merging success unaided
  2027-02-04 00:00 roundabout success unaided
  2027-02-04 09:00 merging success unaided
  2027-02-04 09:10 mirrors success unaided
  2027-02-04 09:10 mirrors success unaided
  """

test "a bad limit is named by its line" with scenarios {
  school_text = "maneuver mirrors\n  lapse-days 9999\n  lapse-failures 0\n  successes 2\n"
  message = "expected lapse-failures and a whole number from 1 to 9999"
  expect_answer(school_text, "", refusal("school", 3, message), "--on 2027-01-04")
}

test "a misspelled limit is refused with the names of the limits" with scenarios {
  message = "expected successes, lapse-days or lapse-failures and a number, or builds-on or seen-in and names"
  expect_answer(
    "maneuver mirrors\n  successes 2\n  lapse-day 2\n",
    "",
    refusal("school", 3, message),
  )
}

test "--on is required if any maneuver has lapse-days" with scenarios {
  school_text = "maneuver mirrors\n  successes 2\n  lapse-days 30\n"
  log_text = "2027-01-04 09:00 mirrors success unaided\n"
  stderr = "skills: --on is required, since the curriculum has lapse-days (see --help)\n"
  expect_answer(school_text, log_text, CommandResult { exit_code: 2, stderr })
}

test "a lapse through failures needs no day" with scenarios {
  school_text = """
    maneuver mirrors
      successes 2
      lapse-failures 2
    maneuver junction
      successes 2
      builds-on mirrors
    """
  log_text = """
    2027-01-04 09:00 mirrors success unaided
    2027-01-04 09:10 mirrors success unaided
    2027-01-04 09:20 junction success unaided
    2027-01-05 09:00 mirrors failure unaided
    2027-01-05 09:10 mirrors success unaided
    2027-01-06 09:00 mirrors failure assisted
    2027-01-06 09:10 mirrors success prompted
    2027-01-06 09:20 junction success unaided
    2027-01-07 09:00 mirrors failure unaided
    2027-01-08 09:00 mirrors success unaided
    2027-01-08 09:10 mirrors failure prompted
    2027-01-08 09:20 mirrors success unaided
    """
  stdout = """
    Can do without help: nothing yet

    mirrors: lapsed
      Earned on 2027-01-04 09:10, with 2 successes
      Lapsed on 2027-01-07, through failures
      Refresher successes: 1 (needs 2)
      Ordinary failures since then: 4
      Successes with help since then: 1

    junction: on hold
      Earned on 2027-01-06 09:20, with 2 successes
      Waiting for: mirrors

    """
  expect_answer(school_text, log_text, CommandResult { stdout })
}

test "a maneuver lapses at the start of a day, and the days run on while it's on hold"
    with scenarios {
  stdout = """
    As of 2027-02-14
    Can do without help: nothing yet

    mirrors: lapsed
      Earned on 2027-01-04 09:10, with 2 successes
      Lapsed on 2027-02-04, through lack of practice
      Refresher successes: 1 (needs 2)
      Ignored as already entered: line 11

    junction: on hold
      Earned on 2027-01-04 09:30, with 2 successes
      Waiting for: mirrors

    roundabout: practicing
      Waiting for: junction
      Successes that count: 1 (needs 2)
      Successes that don't count: 1 ahead of a prerequisite

    merging: lapsed
      Earned on 2027-01-04 10:00, with 2 successes
      Lapsed on 2027-02-14, through lack of practice
      Waiting for: mirrors
      Refresher successes: 0 (needs 2)

    """
  expect_answer(lapsing_school, lapsing_log, CommandResult { stdout }, "--on 2027-02-14")
}

test "a restored maneuver brings back those on hold, but not those that lapsed" with scenarios {
  log_text = """
    {lapsing_log}
    2027-02-15 09:00 merging success unaided
    2027-02-15 09:10 mirrors success unaided
    2027-02-15 09:20 roundabout success unaided
    2027-02-15 09:30 merging success unaided
    """
  stdout = """
    As of 2027-02-15
    Can do without help: mirrors, junction, roundabout

    mirrors: independent
      Earned on 2027-01-04 09:10, with 2 successes
      Good through 2027-03-17
      Ignored as already entered: line 11

    junction: independent
      Earned on 2027-01-04 09:30, with 2 successes
      Good through 2027-03-17

    roundabout: independent
      Earned on 2027-02-15 09:20, with 2 successes
      Good through 2027-03-17
      Successes that don't count: 1 ahead of a prerequisite

    merging: lapsed
      Earned on 2027-01-04 10:00, with 2 successes
      Lapsed on 2027-02-14, through lack of practice
      Refresher successes: 1 (needs 2)

    """
  expect_answer(lapsing_school, log_text, CommandResult { stdout }, "--on 2027-02-15")
}

test "a critical fault wipes a lapse and its refresher success" with scenarios {
  school_text = """
    maneuver mirrors
      successes 3
      lapse-days 10
    maneuver junction
      successes 2
      builds-on mirrors
    """
  log_text = """
    2027-01-04 09:00 mirrors success unaided
    2027-01-04 09:10 mirrors success unaided
    2027-01-04 09:20 mirrors success unaided
    2027-01-04 09:30 junction success unaided
    2027-01-04 09:40 junction success unaided
    2027-03-01 09:00 mirrors success unaided
    2027-03-01 09:10 mirrors critical unaided
    2027-03-01 09:20 mirrors success unaided
    2027-03-01 09:30 mirrors success unaided
    """
  stdout = """
    As of 2027-06-01
    Can do without help: nothing yet

    mirrors: practicing
      Set back by the critical fault in mirrors on 2027-03-01 09:10
      Successes that count: 0 (needs 3)
      Successes that don't count: 3 lost to a critical fault, 2 expired

    junction: practicing
      Set back by the critical fault in mirrors on 2027-03-01 09:10
      Waiting for: mirrors
      Successes that count: 0 (needs 2)
      Successes that don't count: 2 lost to a critical fault

    """
  expect_answer(school_text, log_text, CommandResult { stdout }, "--on 2027-06-01")
}

test "a maneuver is good through the first deadline in it or beneath it" with scenarios {
  school_text = """
    maneuver mirrors
      successes 2
      lapse-days 30
    maneuver junction
      successes 2
      builds-on mirrors
      lapse-days 90
    maneuver roundabout
      successes 2
      builds-on junction
    maneuver parking
      successes 2
      lapse-days 45
    """
  log_text = """
    2027-01-04 09:00 mirrors success unaided
    2027-01-04 09:10 mirrors success unaided
    2027-01-04 09:20 junction success unaided
    2027-01-04 09:30 junction success unaided
    2027-01-04 09:40 parking success unaided
    2027-01-04 09:50 parking success unaided
    2027-01-20 09:00 roundabout success unaided
    2027-02-01 09:00 parking success prompted
    """
  stdout = """
    As of 2027-02-19
    Can do without help: mirrors, junction

    mirrors: independent
      Earned on 2027-01-04 09:10, with 2 successes
      Good through 2027-02-19

    junction: independent
      Earned on 2027-01-04 09:30, with 2 successes
      Good through 2027-02-19

    roundabout: practicing
      Successes that count: 1 (needs 2)

    parking: lapsed
      Earned on 2027-01-04 09:50, with 2 successes
      Lapsed on 2027-02-19, through lack of practice
      Refresher successes: 0 (needs 2)
      Successes with help since then: 1

    """
  expect_answer(school_text, log_text, CommandResult { stdout }, "--on 2027-02-19")
}

test "a maneuver can be good through a day that no log can name" with scenarios {
  log_text = """
    9999-12-31 09:00 junction success unaided
    9999-12-31 09:10 junction success unaided
    """
  stdout = """
    As of 9999-12-31
    Can do without help: junction

    junction: independent
      Earned on 9999-12-31 09:10, with 2 successes
      Good through 10027-05-17

    """
  school_text = "maneuver junction\n  successes 2\n  lapse-days 9999\n"
  expect_answer(school_text, log_text, CommandResult { stdout }, "--on 9999-12-31")
}

test "successes toward earning a maneuver expire after its lapse-days" with scenarios {
  school_text = """
    conditions dark
    maneuver junction
      successes 2
      seen-in dark
      lapse-days 30
    maneuver parking
      successes 2
      lapse-days 30
    maneuver merging
      successes 3
      lapse-days 30
    maneuver reversing
      successes 3
      lapse-days 20
    maneuver mirrors
      successes 2
    """
  log_text = """
    2020-01-04 18:00 junction success unaided dark
    2020-01-04 18:10 junction success prompted dark
    2020-01-04 18:20 mirrors success unaided
    2027-01-04 09:00 parking success unaided
    2027-01-04 09:10 merging success unaided
    2027-01-04 09:20 merging success unaided
    2027-01-04 09:30 reversing success unaided
    2027-01-20 09:00 reversing success unaided
    2027-01-20 09:10 reversing failure unaided
    2027-02-03 23:59 parking success unaided
    2027-02-04 09:00 junction success unaided
    2027-02-04 09:10 mirrors success unaided
    """
  stdout = """
    As of 2027-02-04
    Can do without help: parking, mirrors

    junction: practicing
      Successes that count: 1 (needs 2)
      Still to be seen in: dark
      Successes that don't count: 1 with help, 1 expired

    parking: independent
      Earned on 2027-02-03 23:59, with 2 successes
      Good through 2027-03-05

    merging: practicing
      Successes that count: 0 (needs 3)
      Successes that don't count: 2 expired

    reversing: practicing
      Successes that count: 1 (needs 3)
      Successes that don't count: 1 canceled by a failure

    mirrors: independent
      Earned on 2027-02-04 09:10, with 2 successes

    """
  expect_answer(school_text, log_text, CommandResult { stdout }, "--on 2027-02-04")
}

test "a refresher success expires, and so does one that's waiting for a prerequisite"
    with scenarios {
  school_text = """
    maneuver mirrors
      successes 2
      lapse-days 30
    maneuver junction
      successes 2
      builds-on mirrors
      lapse-days 60
    maneuver parking
      successes 2
      lapse-days 30
    """
  log_text = """
    2027-01-04 09:00 mirrors success unaided
    2027-01-04 09:10 mirrors success unaided
    2027-01-04 09:20 junction success unaided
    2027-01-04 09:30 parking success unaided
    2027-01-04 09:40 parking success unaided
    2027-03-01 09:00 mirrors success unaided
    2027-03-01 09:10 parking success unaided
    2027-03-31 23:59 parking success unaided
    2027-04-01 00:00 mirrors success unaided
    """
  stdout = """
    As of 2027-04-01
    Can do without help: parking

    mirrors: lapsed
      Earned on 2027-01-04 09:10, with 2 successes
      Lapsed on 2027-02-04, through lack of practice
      Refresher successes: 1 (needs 2)

    junction: practicing
      Waiting for: mirrors
      Successes that count: 0 (needs 2)
      Successes that don't count: 1 expired

    parking: independent
      Earned on 2027-01-04 09:40, with 2 successes
      Good through 2027-04-30

    """
  expect_answer(school_text, log_text, CommandResult { stdout }, "--on 2027-04-01")
}

test "a restored maneuver still counts the failures since it was earned, without repeats"
    with scenarios {
  school_text = """
    maneuver mirrors
      successes 2
      lapse-failures 1
    maneuver junction
      successes 2
      builds-on mirrors
    """
  log_text = """
    2027-01-04 09:00 mirrors success unaided
    2027-01-04 09:10 mirrors success unaided
    2027-01-04 09:20 junction success unaided
    2027-01-04 09:30 junction success unaided
    2027-01-05 09:00 mirrors failure unaided
    2027-01-05 09:10 junction success prompted
    2027-01-05 09:20 mirrors success unaided
    2027-01-05 09:30 mirrors failure assisted
    2027-01-06 09:00 mirrors success unaided
    2027-01-05 09:30 mirrors failure assisted
    2027-01-06 09:10 mirrors success unaided
    """
  stdout = """
    line 1   2027-01-04 09:00  mirrors   success  counts
    line 2   2027-01-04 09:10  mirrors   success  counts, and earns independence
    line 3   2027-01-04 09:20  junction  success  counts
    line 4   2027-01-04 09:30  junction  success  counts, and earns independence
    line 5   2027-01-05 09:00  mirrors   failure  one failure too many: lapses
    line 6   2027-01-05 09:10  junction  success  still on hold (help was given)
    line 7   2027-01-05 09:20  mirrors   success  counts toward refreshing it
    line 8   2027-01-05 09:30  mirrors   failure  cancels the refresher success on 2027-01-05 09:20
    line 9   2027-01-06 09:00  mirrors   success  counts toward refreshing it
    line 10  2027-01-05 09:30  mirrors   failure  ignored: already entered
    line 11  2027-01-06 09:10  mirrors   success  counts toward refreshing it, and restores it

    Can do without help: mirrors, junction

    mirrors: independent
      Earned on 2027-01-04 09:10, with 2 successes
      Ordinary failures since then: 2
      Ignored as already entered: line 10

    junction: independent
      Earned on 2027-01-04 09:30, with 2 successes
      Successes with help since then: 1

    """
  expect_answer(school_text, log_text, CommandResult { stdout }, "--history")
}
