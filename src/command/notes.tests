// How the command shows notes, and which ones it refuses.
import server/scenarios { CommandResult }
import ../main { basic_school, expect_answer, refusal }

test "the report ends a maneuver's part with its own latest note" with scenarios {
  school_text = """
    conditions dark traffic rain
    maneuver mirrors
      successes 2
    maneuver junction
      successes 2
      builds-on mirrors
    """
  log_text = """
    2027-01-04 09:00 mirrors success unaided
    2027-01-04 09:10 mirrors success unaided
    2027-01-04 09:20 junction success unaided traffic
    2027-01-05 10:00 mirrors critical assisted traffic note pulled out, missed a cyclist
    """
  stdout = """
    Can do without help: nothing yet

    mirrors: introduced
      Set back by the critical fault in mirrors on 2027-01-05 10:00
      Successes that count: 0 (needs 2)
      Successes that don't count: 2 lost to a critical fault
      Latest note (2027-01-05 10:00): pulled out, missed a cyclist

    junction: practicing
      Set back by the critical fault in mirrors on 2027-01-05 10:00
      Waiting for: mirrors
      Successes that count: 0 (needs 2)
      Successes that don't count: 1 lost to a critical fault

    """
  expect_answer(school_text, log_text, CommandResult { stdout })
}

test "a note is shown as it's written, though a later attempt has none" with scenarios {
  school_text = """
    conditions dark traffic rain
    maneuver parking
      successes 2
    """
  log_text = """
    2027-01-04 09:00 parking failure unaided note hit the curb
    2027-01-04 09:10:40 parking success unaided rain, note,\t slow,  but note the neat finish, # bay 4
    2027-01-04 09:20 parking success unaided # note that this is a comment
    """
  stdout = """
    Can do without help: parking

    parking: independent
      Earned on 2027-01-04 09:20, with 2 successes
      Latest note (2027-01-04 09:10:40): slow,  but note the neat finish

    """
  expect_answer(school_text, log_text, CommandResult { stdout })
}

test "the note on an ignored repeat isn't the latest note" with scenarios {
  log_text = """
    2027-01-04 09:00 mirrors success prompted note forgot the left one
    2027-01-04 09:10 mirrors success unaided note early and smooth
    2027-01-04 09:10 mirrors success unaided note copied from the paper sheet
    """
  stdout = """
    Can do without help: nothing yet

    mirrors: practicing
      Successes that count: 1 (needs 2)
      Successes that don't count: 1 with help
      Ignored as already entered: line 3
      Latest note (2027-01-04 09:10): early and smooth

    """
  school_text = "conditions dark traffic rain\n" + basic_school(["mirrors"])
  expect_answer(school_text, log_text, CommandResult { stdout })
}

test "a maneuver can be called note, and shows its note when it's lapsed or on hold"
    with scenarios {
  school_text = """
    conditions dark traffic rain
    maneuver note
      successes 2
      lapse-days 30
    maneuver junction
      successes 2
      builds-on note
    """
  log_text = """
    2027-01-04 09:00 note success unaided
    2027-01-04 09:10 note success unaided note reads the signs well
    2027-01-04 09:20 junction success unaided note a little wide
    2027-01-04 09:30 junction success unaided
    """
  stdout = """
    As of 2027-02-04
    Can do without help: nothing yet

    note: lapsed
      Earned on 2027-01-04 09:10, with 2 successes
      Lapsed on 2027-02-04, through lack of practice
      Refresher successes: 0 (needs 2)
      Latest note (2027-01-04 09:10): reads the signs well

    junction: on hold
      Earned on 2027-01-04 09:30, with 2 successes
      Waiting for: note
      Latest note (2027-01-04 09:20): a little wide

    """
  expect_answer(school_text, log_text, CommandResult { stdout }, "--on 2027-02-04")
}

test "a word in a note doesn't cover a condition" with scenarios {
  school_text = """
    conditions dark traffic rain
    maneuver junction
      successes 2
      seen-in traffic, dark
    """
  log_text = """
    2027-01-04 09:00 junction success unaided note no traffic today
    2027-01-04 18:10 junction success unaided dark note still to try it in traffic
    """
  stdout = """
    Can do without help: nothing yet

    junction: practicing
      Successes that count: 2 (needs 2)
      Still to be seen in: traffic
      Latest note (2027-01-04 18:10): still to try it in traffic

    """
  expect_answer(school_text, log_text, CommandResult { stdout })
}

test "an empty note, or one on an introduction, is refused at its line" with scenarios {
  (entry, message) = each(
    ("success unaided note , # fill in later", "expected some text after note"),
    ("introduced note shown again", "expected nothing after introduced"),
  )
  log_text = """
    2027-01-04 09:00 mirrors success unaided note good
    2027-01-04 09:10 mirrors {entry}
    """
  school_text = "conditions dark traffic rain\n" + basic_school(["mirrors"])
  expect_answer(school_text, log_text, refusal("lessons", 2, message))
}

test "a capital or a full stop doesn't let a prompted attempt count" with scenarios {
  note = each("had to be prompted.", "Prompted at the lights", "Fine (Prompted).")
  log_text = """
    2027-01-04 09:00 mirrors success unaided note Smooth.
    2027-01-04 09:10 mirrors success unaided note {note}
    """
  message =
    "the note on an unaided success can't say prompted, so correct the entry or reword the note"
  school_text = basic_school(["mirrors", "junction"])
  expect_answer(school_text, log_text, refusal("lessons", 2, message))
}

test "longer words, a date in a note and entries that are commented out are let through"
    with scenarios {
  log_text = """
    2027-01-04 09:00 mirrors success unaided note Unprompted, with no failures.
    2027-01-04 09:10 mirrors success unaided note try again on 2027-01-11 09:00 in town # Prompted? No.
      # 2027-01-04 09:15 mirrors critical assisted
    #2027-01-04 09:16 mirrors failure unaided
    2027-01-04 09:20 junction success prompted note Prompted at the lights.
    """
  stdout = """
    Can do without help: mirrors

    mirrors: independent
      Earned on 2027-01-04 09:10, with 2 successes
      Latest note (2027-01-04 09:10): try again on 2027-01-11 09:00 in town

    junction: practicing
      Successes that count: 0 (needs 2)
      Successes that don't count: 1 with help
      Latest note (2027-01-04 09:20): Prompted at the lights.

    """
  school_text = basic_school(["mirrors", "junction"])
  expect_answer(school_text, log_text, CommandResult { stdout })
}
