// Reads one line of a lesson log. README.md describes the format.
part terms/log_entry

import system
import time
import ./attempt { Attempt, Help, Outcome }
import ./lines { Line }

const letters = ascii_set_where(byte => byte.is_letter())

pub type Entry = comment | introduction(maneuver: Text) | attempt(Attempt, note: Text?)

pub fn read(line: Line) -> Entry {
  claim if is_introduction(line) and time_on(line) is not none { succeeds }
  claim every attempt: Attempt {
    if says(line, attempt) { fails == is_belied_by_note(line) }
  }

  claim if succeeds {
    match result {
      :comment => line.words.is_empty()
      :introduction(maneuver) => is_introduction(line) and line.words[2] == maneuver
      :attempt(attempt, note) => says(line, attempt) and is_note_on(line, note) and is_attempt(line)
    }
  }

  if line.words.is_empty() { return :comment }

  [day, clock, maneuver, event, ..] =
    line.words else fail line.bad("expected a date, a time, a maneuver and what happened")
  date = time.Date.parse(day) else fail line.bad("expected a date such as 2027-01-04, not {day}")
  time_of_day = time.TimeOfDay.parse(clock)
    else fail line.bad("expected a time such as 09:30 or 09:30:15, not {clock}")

  details = line.words[4..]
  if event == "introduced" {
    if not details.is_empty() { fail line.bad("expected nothing after introduced") }
    return :introduction(maneuver)
  }

  outcome = Outcome.from_name(event)
    else fail line.bad("expected introduced, success, failure or critical, not {event}")

  // Help has no default, or a prompt that was left out would count as an unaided success.
  [help_word, ..] = details else fail line.bad("expected unaided, prompted or assisted at the end")
  help = Help.from_name(help_word)
    else fail line.bad("expected unaided, prompted or assisted, not {help_word}")

  (conditions, note_words) = cut_at_note(details[1..])
  attempt = Attempt { at: date.at(time_of_day), maneuver, outcome, help, conditions }
  words = note_words else return :attempt(attempt, none)
  if words.is_empty() { fail line.bad("expected some text after note") }
  if outcome == :success and help == :unaided { check_note_on_unaided_success(line, words) }
  :attempt(attempt, line.text_from(line.words.size - words.size))
}

// The words before the first "note", and those after it if there is one.
fn cut_at_note(words: [Text]) -> ([Text], [Text]?) {
  at = words.find("note") else return (words, none)
  (words[..at], words[at + 1..])
}

// Refuses a note that tells of help or a mistake. Its line must never count, and to pass over it
// would hide that.
fn check_note_on_unaided_success(line: Line, note_words: [Text]) {
  for written in note_words {
    if word_for_help_or_mistake(written.lower_ascii()) is some(word) {
      fail line.bad(
        "the note on an unaided success can't say {word}, so correct the entry or reword the note"
      )
    }
  }
}

// The first run of letters that tells of help or a mistake. `text` has to be in lower case.
fn word_for_help_or_mistake(text: [u8]) -> Text? {
  claim (result is not none) == has_telling_run(text)

  var start = 0
  while start < text.size {
    end = text.skip(start, letters)
    run = text[start..end]
    if run is "prompted" | "assisted" | "failure" | "critical" { return run.utf8_lossy() }
    start = end + 1
  }

  none
}

// Refuses a line on which an attempt starts after other text. One that has lost the line break
// before it would otherwise pass for part of a note or a comment.
pub fn check_nothing_runs_on(line: Line) {
  words = line.all_words()
  for at in 0..words.size - 3 {
    // An attempt starts with a date, a time, any one word and an outcome. Its date may be joined to
    // the word before.
    if Outcome.from_name(words[at + 3]) is none { continue }
    (day, clock) = (words[at].last_bytes("YYYY-MM-DD".size), words[at + 1])
    if time.Date.parse(day) is none or time.TimeOfDay.parse(clock) is none { continue }
    if not may_precede_attempt(words[..at], joined: words[at].trim_suffix(day)) {
      start = system.unquoted_line("{day} {clock}")
      fail line.bad("the attempt at {start} comes after other text, so give it a line of its own")
    }
  }
}

// Nothing may come before an attempt but a single #, which comments it out on purpose. `words` are
// the whole words before its date, and `joined` is any text that's joined to the front of that.
fn may_precede_attempt(words: [Str], joined: Str) -> Bool {
  match words {
    [] => joined is "" | "#"
    ["#"] => joined.is_empty()
    else => false
  }
}
