// Replays one learner's lesson log. README.md describes the format.
import time
import ./attempt { Attempt, Help, Outcome }
import ./curriculum { Curriculum }
import ./learner { Learner }
import ./lines { BadLine, Line }
import ./skill { Effect }

// An attempt in the log, and what it did.
pub data Step { line: Int, attempt: Attempt, effect: Effect }

pub data Replay { learner: Learner, steps: List<Step> }

type Entry = introduction(maneuver: Text) | attempt(Attempt)

// A bad line fails the whole replay, because the one that's skipped might be a critical fault.
// Nor are the lines sorted, since a fault with a mistyped date would move to where it costs
// nothing.
pub fn replay(take school: Curriculum, log: Str) -> Replay fails BadLine {
  var learner = Learner.new(school), steps = List<Step>()
  for line in lines.read(log) {
    match read_entry(line) {
      :introduction(maneuver) => learner.introduce(maneuver) catch e { fail line.bad("{e}") }
      :attempt(attempt) => {
        effect = learner.record(attempt) catch e { fail line.bad("{e}") }
        steps.push(Step { line: line.number, attempt, effect })
      }
    }
  }

  Replay { learner, steps }
}

fn read_entry(line: Line) -> Entry {
  [day, clock, maneuver, event, ..] =
    line.words else fail line.bad("expected a date, a time, a maneuver and what happened")
  date = time.Date.parse(day) else fail line.bad("expected a date such as 2027-01-04, not {day}")
  time_of_day = time.TimeOfDay.parse(clock)
    else fail line.bad("expected a time such as 09:30 or 09:30:15, not {clock}")

  details = line.words[4..]
  if event == "introduced" {
    if not details.is_empty() { fail line.bad("expected nothing after introduced") }
    return :introduction(maneuver)
  }

  outcome = Outcome.from_name(event)
    else fail line.bad("expected introduced, success, failure or critical, not {event}")

  // Help has no default, or a prompt that was left out would count as an unaided success.
  [help_word, ..] = details else fail line.bad("expected unaided, prompted or assisted at the end")
  help = Help.from_name(help_word)
    else fail line.bad("expected unaided, prompted or assisted, not {help_word}")

  :attempt(Attempt { at: date.at(time_of_day), maneuver, outcome, help, conditions: details[1..] })
}
