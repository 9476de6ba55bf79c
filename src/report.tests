import ./curriculum_file

const school = """
  conditions dark rain
  maneuver clutch
    successes 2
  maneuver hill-start
    successes 2
    builds-on clutch
    seen-in dark rain
  """

fn replayed(log: Str) -> Replay { lesson_log.replay(curriculum_file.read(school), log) }

test "an empty log shows all that's needed" {
  expect standings(replayed("")) == """
    Can do without help: nothing yet

    clutch: not introduced
      Successes that count: 0 (needs 2)

    hill-start: not introduced
      Waiting for: clutch
      Successes that count: 0 (needs 2)
      Still to be seen in: dark, rain

    """
}

const eventful_log = """
  2027-01-04 09:00 clutch failure unaided
  2027-01-04 09:01 clutch success prompted
  2027-01-04 09:02 hill-start success unaided dark
  2027-01-04 09:03 clutch success unaided
  2027-01-04 09:04 clutch success unaided
  2027-01-04 09:05 clutch failure unaided
  2027-01-04 09:06 hill-start success unaided rain
  2027-01-04 09:07 clutch critical assisted
  2027-01-04 09:03 clutch success unaided
  2027-01-05 18:00 clutch success unaided
  2027-01-05 18:00:30 clutch success unaided
  2027-01-05 18:02 hill-start success unaided dark
  2027-01-05 18:03 hill-start success unaided rain dark
  2027-01-05 18:04 hill-start critical unaided
  2027-01-05 18:05 hill-start success unaided dark
  2027-01-05 18:06 hill-start success unaided dark
  2027-01-05 18:07 hill-start success unaided dark
  2027-01-05 18:08 hill-start failure unaided
  2027-01-05 18:09 clutch failure unaided
  """

test "each standing is explained, with the successes that don't count" {
  expect standings(replayed(eventful_log)) == """
    Can do without help: clutch

    clutch: independent
      Earned on 2027-01-05 18:00:30, with 2 successes
      Ordinary failures since then: 1
      Successes that don't count: 1 with help, 2 lost to a critical fault
      Ignored as already entered: line 9

    hill-start: practicing
      Set back by the critical fault in hill-start on 2027-01-05 18:04
      Successes that count: 2 (needs 2)
      Still to be seen in: rain
      Successes that don't count: 1 ahead of a prerequisite, 1 canceled by a failure, 3 lost to a critical fault

    """
}

test "a name can't control the terminal" {
  odd = lesson_log.replay(curriculum_file.read("maneuver a\u{1b}[2J\nsuccesses 2"), "")
  expect standings(odd).contains("a\u{fffd}[2J: not introduced")
}

test "the history says what each attempt did" {
  expect history(replayed(eventful_log)) == """
    line 1   2027-01-04 09:00     clutch      failure   no success to cancel
    line 2   2027-01-04 09:01     clutch      success   doesn't count: help was given
    line 3   2027-01-04 09:02     hill-start  success   doesn't count: a prerequisite isn't independent
    line 4   2027-01-04 09:03     clutch      success   counts
    line 5   2027-01-04 09:04     clutch      success   counts, and earns independence
    line 6   2027-01-04 09:05     clutch      failure   still independent
    line 7   2027-01-04 09:06     hill-start  success   counts
    line 8   2027-01-04 09:07     clutch      critical  starts over, and sets back hill-start
    line 9   2027-01-04 09:03     clutch      success   ignored: already entered
    line 10  2027-01-05 18:00     clutch      success   counts
    line 11  2027-01-05 18:00:30  clutch      success   counts, and earns independence
    line 12  2027-01-05 18:02     hill-start  success   counts
    line 13  2027-01-05 18:03     hill-start  success   counts, and earns independence
    line 14  2027-01-05 18:04     hill-start  critical  starts over
    line 15  2027-01-05 18:05     hill-start  success   counts
    line 16  2027-01-05 18:06     hill-start  success   counts
    line 17  2027-01-05 18:07     hill-start  success   counts
    line 18  2027-01-05 18:08     hill-start  failure   cancels the success on 2027-01-05 18:07
    line 19  2027-01-05 18:09     clutch      failure   still independent

    """
}

const lapsing_school = """
  maneuver clutch
    successes 2
    lapse-failures 2
  maneuver hill-start
    successes 2
    builds-on clutch
  """

const lapsing_log = """
  2027-01-04 09:00 clutch success unaided
  2027-01-04 09:01 clutch success unaided
  2027-01-04 09:02 hill-start success unaided
  2027-01-04 09:03 hill-start success unaided
  2027-01-05 09:00 clutch failure unaided
  2027-01-06 09:00 clutch failure prompted
  2027-01-07 09:00 clutch failure unaided
  2027-01-07 09:01 clutch success prompted
  2027-01-07 09:02 hill-start success unaided
  2027-01-07 09:03 hill-start failure unaided
  """

fn replayed_with_limits(log: Str) -> Replay {
  lesson_log.replay(curriculum_file.read(lapsing_school), log)
}

test "a maneuver that's lapsed or on hold is tallied as an independent one is" {
  expect standings(replayed_with_limits(lapsing_log)) == """
    Can do without help: nothing yet

    clutch: lapsed
      Earned on 2027-01-04 09:01, with 2 successes
      Lapsed on 2027-01-06, through failures
      Refresher successes: 0 (needs 2)
      Ordinary failures since then: 3
      Successes with help since then: 1

    hill-start: on hold
      Earned on 2027-01-04 09:03, with 2 successes
      Waiting for: clutch
      Ordinary failures since then: 1

    """
}

test "the history says which attempts lapse a maneuver, refresh it and restore it" {
  log = """
    {lapsing_log}
    2027-01-08 09:00 clutch success unaided
    2027-01-08 09:01 clutch failure unaided
    2027-01-08 09:02 clutch success unaided
    2027-01-08 09:03 clutch success unaided
    """
  expect history(replayed_with_limits(log)).ends_with("""
    line 5   2027-01-05 09:00  clutch      failure  still independent
    line 6   2027-01-06 09:00  clutch      failure  one failure too many: lapses
    line 7   2027-01-07 09:00  clutch      failure  still lapsed
    line 8   2027-01-07 09:01  clutch      success  still lapsed (help was given)
    line 9   2027-01-07 09:02  hill-start  success  still on hold
    line 10  2027-01-07 09:03  hill-start  failure  still on hold
    line 11  2027-01-08 09:00  clutch      success  counts toward refreshing it
    line 12  2027-01-08 09:01  clutch      failure  cancels the refresher success on 2027-01-08 09:00
    line 13  2027-01-08 09:02  clutch      success  counts toward refreshing it
    line 14  2027-01-08 09:03  clutch      success  counts toward refreshing it, and restores it

    """)
}

test "a note keeps its tabs, but can't control the terminal" {
  odd = replayed("2027-01-04 09:00 clutch failure unaided note café,\tthen \u{1b}[2J\u{202e}")
  shown = "café,\tthen \u{fffd}[2J\u{fffd}\n"
  expect standings(odd).contains("  Latest note (2027-01-04 09:00): {shown}")
  expect history(odd).ends_with("  {shown}")
}

test "the history ends each row with its own note, even an ignored repeat's" {
  log = """
    2027-01-04 09:00 clutch success prompted note forgot,  twice
    2027-01-04 09:10 clutch success unaided
    2027-01-04 09:10 clutch success unaided note copied from the paper sheet
    """
  expect history(replayed(log)) == """
    line 1  2027-01-04 09:00  clutch  success  doesn't count: help was given  forgot,  twice
    line 2  2027-01-04 09:10  clutch  success  counts
    line 3  2027-01-04 09:10  clutch  success  ignored: already entered  copied from the paper sheet

    """
  expect standings(replayed(log)).contains("  Latest note (2027-01-04 09:00): forgot,  twice\n")
}

test "help from before a maneuver was earned back is in the history, but not in the count" {
  again = replayed("""
    2027-01-04 09:00 clutch success unaided
    2027-01-04 09:01 clutch success unaided
    2027-01-04 09:02 clutch success assisted
    2027-01-04 09:03 clutch critical unaided
    2027-01-04 09:04 clutch success unaided
    2027-01-04 09:05 clutch success unaided
    2027-01-04 09:06 clutch success prompted
    """)
  expect history(again).count("still independent (help was given)\n") == 2
  expect standings(again).contains("  Successes with help since then: 1\n")
}
