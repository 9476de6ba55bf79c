import random
import ./attempt { Outcome }
import ./curriculum_file
import ./model_files { pick, random_sample }

fn school() -> Curriculum {
  var school = Curriculum.new(["dark", "rain"])
  school.add("clutch", 2)
  school.add("mirrors", 2)
  school
}

fn complaint(log: Str) -> Text {
  _ = replay(school(), log) catch BadLine(bad) { return "{bad.number}: {bad.message.unquoted()}" }
  "accepted"
}

test "each line is recorded, and its effect is kept" {
  replayed = replay(school(), """
    # First lesson
    2027-01-04 09:00 mirrors introduced
    2027-01-04 09:10 clutch failure assisted
    2027-01-04 09:20 clutch success prompted
    2027-01-04 09:30 clutch success unaided dark, rain  # smooth
    2027-01-04 09:30:00 clutch success unaided rain dark
    2027-01-04 09:30:40 clutch success unaided
    2027-01-05 08:00 clutch critical unaided
    """)
  expect replayed.steps.map(step => (step.line, step.effect)) == [
    (3, :nothing_to_cancel),
    (4, :helped),
    (5, :counted),
    (6, :repeated),
    (7, :earned),
    (8, :demoted([])),
  ]
  expect replayed.steps[2].attempt == Attempt {
    at: time.parse("2027-01-04T09:30:00Z") else panic("that's a time"),
    maneuver: "clutch",
    outcome: :success,
    help: :unaided,
    conditions: ["dark", "rain"],
  }

  expect replayed.learner.skill("mirrors").stage == :introduced
}

test "a line that can't be read is named" {
  expect complaint("\n2027-01-04 clutch success")
    == "2: expected a date, a time, a maneuver and what happened"
  expect complaint("2027-02-30 09:00 clutch introduced")
    == "1: expected a date such as 2027-01-04, not 2027-02-30"
  expect complaint("2027-01-04 25:00 clutch introduced")
    == "1: expected a time such as 09:30 or 09:30:15, not 25:00"
  expect complaint("2027-01-04 09:00 clutch introduced critical")
    == "1: expected nothing after introduced"
  expect complaint("2027-01-04 09:00 clutch crash unaided")
    == "1: expected introduced, success, failure or critical, not crash"
}

test "an attempt has to say what help was given" {
  expect complaint("2027-01-04 09:00 clutch success")
    == "1: expected unaided, prompted or assisted at the end"
  expect complaint("2027-01-04 09:00 clutch success dark")
    == "1: expected unaided, prompted or assisted, not dark"
  expect complaint("2027-01-04 09:00 clutch success unaided prompted")
    == "1: the curriculum has no condition called prompted"
}

test "a line that the learner's record refuses is named" {
  first = "2027-01-04 09:00 clutch success unaided\n"
  expect complaint("2027-01-04 09:00 cluch {each("introduced", "critical unaided")}")
    == "1: the curriculum has no maneuver called cluch"
  expect complaint(first + "2027-01-04 09:00 clutch critical unaided")
    == "2: line 1 says something else about this maneuver at this time"
  expect complaint(first + "2026-01-04 09:10 clutch critical unaided")
    == "2: this attempt happened before the one on line 1, at 2027-01-04 09:00"
}

test "of two later attempts at the same time, the nearer is named" {
  expect complaint("""
    2027-01-04 09:00:30 clutch success unaided
    2027-01-04 09:00:30 mirrors success unaided
    2027-01-04 09:00:30 clutch success unaided
    2027-01-04 09:00 clutch critical unaided
    """)
    == "4: this attempt happened before the one on line 2, at 2027-01-04 09:00:30"
}

test "a # inside a word is refused in its turn" {
  slip = "2027-01-04 09:00 clutch success unaided dark{each("", "\u{a0}")}#1 critical\n"
  expect complaint(slip + "critical")
    == "1: a comment needs a space before its #, and a name can't have one"
  expect complaint("critical\n" + slip)
    == "1: expected a date, a time, a maneuver and what happened"
}

test "a comment can't hide a critical fault that's shown on the next line" {
  ending = each("\n", "\r\n", "\r", "\u{b}", "\u{c}", "\u{85}", "\u{2028}", "\u{2029}")
  replayed = replay(school(), """
    2027-01-04 09:00 clutch success unaided
    2027-01-04 09:10 clutch success unaided # smooth{ending}2027-01-04 09:20 clutch critical unaided
    """)
  expect replayed.steps.map(step => step.line) == [1, 2, 3]
  expect replayed.learner.skill("clutch").stage == :introduced
}

test "a note is the rest of its line, and has no conditions in it" {
  replayed = replay(school(), """
    2027-01-04 09:00 clutch success unaided note no rain today
    2027-01-04 09:10 clutch failure unaided rain, note,\t slow,  but note the\tdark, # bay 4
    2027-01-04 09:20 clutch success unaided dark # note that this is a comment
    2027-01-04 09:30 clutch success unaided note note
    """)
  expect replayed.steps.map(step => step.note)
    == ["no rain today", "slow,  but note the\tdark", none, "note"]
  expect replayed.steps.map(step => step.attempt.conditions.join(" ")) == ["", "rain", "dark", ""]
}

test "a note needs some text, and an attempt with its help" {
  expect complaint(
    "2027-01-04 09:00 clutch success unaided dark note{each("", " ,\t", " #1 later")}"
  ) == "1: expected some text after note"
  expect complaint("2027-01-04 09:00 clutch success note good")
    == "1: expected unaided, prompted or assisted, not note"
  expect complaint("2027-01-04 09:00 clutch introduced note shown again")
    == "1: expected nothing after introduced"
}

test "a # inside a word of a note is refused" {
  expect complaint("2027-01-04 09:00 clutch success unaided {each("note bay#4", "note# good")}")
    == "1: a comment needs a space before its #, and a name can't have one"
}

test "notes play no part in whether two entries agree" {
  first = "2027-01-04 09:00 clutch success unaided dark note smooth\n"
  again = "2027-01-04 09:00 clutch success unaided"
  replayed = replay(school(), "{first}{again} dark {each("", "note smooth", "note rain")}")
  expect replayed.steps.map(step => step.effect) == [:counted, :repeated]
  expect complaint("{first}{again} note dark")
    == "2: line 1 says something else about this maneuver at this time"
}

test "only an unaided success is refused for a note that tells of help or a mistake" {
  word = each("prompted", "assisted", "failure", "critical")
  start = "2027-01-04 09:00 clutch"
  expect complaint(
    "{start} success unaided dark note {each("", "smooth,")}{word}{each("", " once")}"
  ) == "1: the note on an unaided success can't say {word}, so correct the entry or reword the note"
  expect complaint("{start} success unaided note un{word} # {word}") == "accepted"
  for event in ["success prompted", "success assisted", "failure unaided", "critical unaided"] {
    expect complaint("{start} {event} note {word}") == "accepted"
  }
}

test "a note's words are its runs of the letters A to Z, whatever their case" {
  word = each("prompted", "assisted", "failure", "critical")
  written = each(word.lower_ascii(), word.upper_ascii(), word[..1].upper_ascii() + word[1..])
  start = "2027-01-04 09:00 clutch success unaided note"
  refused =
    "1: the note on an unaided success can't say {word}, so correct the entry or reword the note"
  for c in "azAZ@[`\{09 ,.-_'()é\u{a0}—".chars {
    expected: Text = if c is 'a' | 'z' | 'A' | 'Z' { "accepted" } else { refused }
    for note in ["{c}{written}", "{written}{c}", "non{c}{written}", "so {c}{written}{c}{c}once"] {
      expect complaint("{start} {note}") == expected
    }
  }
}

test "only separators and one # may come before the start of an attempt" {
  start = "2027-01-05 10:00,\t{each("mirrors", "unknown", "#")} {each(Outcome.all).name}"
  for before in ["#", "# ", " ,\t#, "] { expect complaint("{before}{start}") == "accepted" }
  for before in [
    "##",
    "# # ",
    "#é",
    "#\u{feff}",
    "# see ",
    "# 2027-01-04 09:00 clutch success unaided",
    "2027-01-04 09:00 clutch introduced # ",
    "2027-01-04 09:00 clutch failure unaided #",
    "2027-01-04 09:00 clutch failure unaided note ",
  ] {
    expect complaint("{before}{start}")
      == "1: the attempt at 2027-01-05 10:00 comes after other text, so give it a line of its own"
  }
}

test "a note or a comment may have less than the start of an attempt" {
  text = each(
    "2027-01-05 10:00 mirrors",
    "2027-01-05 10:00 critical",
    "2027-01-05 10:00 mirrors introduced",
    "2027-01-05 10:00 mirrors Critical",
    "2027-01-05 10:00 hill start critical",
    "2027-01-05 at mirrors critical",
    "2027-01-05 25:00 mirrors critical",
    "2027-02-30 10:00 mirrors critical",
    "10:00 mirrors critical",
  )
  expect complaint("2027-01-04 09:00 clutch failure unaided {each("note", "#")} {text}")
    == "accepted"
}

test "an attempt that runs on from a comment is refused in its turn" {
  slip = "# end2027-01-05 10:00 mirrors critical assisted\n"
  expect complaint(slip + "critical").starts_with("1: the attempt at ")
  expect complaint("critical\n" + slip).starts_with("1: expected a date")
}

test "no attempt is silently lost with the line break before it" (seed: u64) {
  var rng = random.new(seed)
  sample = random_sample(edit rng)
  (rules, log) = (curriculum_file.read(sample.school.join("\n")), sample.log)
  for entry in sample.logged.filter(entry => entry.line > 1) {
    above = entry.line - 2
    joined = log[above] + pick(edit rng, ["", " ", "\u{feff}"]) + log[above + 1]
    text = (log[..above] + [joined] + log[above + 2..]).join("\n")
    replayed = replay(rules, text) catch bad {
      expect bad.number == above + 1
      continue
    }

    expect replayed.steps.size == sample.logged.size
    expect replayed.steps.map(step => step.attempt) == sample.logged.map(kept => kept.attempt)
  }
}
