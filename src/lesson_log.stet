// Replays one learner's lesson log. README.md describes the format.
import time
import ./attempt { Attempt, Help, Outcome }
import ./curriculum { Curriculum }
import ./learner { Learner, is_same_observation }
import ./lines { BadLine, Line }
import ./skill { Effect }

// An attempt in the log, and what it did.
pub data Step { line: Int, attempt: Attempt, effect: Effect }

pub type Replay { pub readonly learner: Learner, pub readonly steps: List<Step> = [] }
  // The learner was given the steps' attempts, in order, and no others.
  claim @learner.history.values()
    == @steps.filter(step => step.effect != :repeated).map(step => step.attempt)

  // That leaves out only the repeats of what's there.
  claim every step in @steps { has_recorded(@learner, step.attempt) }

type Entry = introduction(maneuver: Text) | attempt(Attempt)

// A bad line fails the whole replay, because the one that's skipped might be a critical fault.
// Nor are the lines sorted, since a fault with a mistyped date would move to where it costs
// nothing.
pub fn replay(take school: Curriculum, log: Str) -> Replay fails BadLine {
  spec written = lines.read(log)
  claim if succeeds { identical(result.learner.curriculum, old school) }

  // Each line is an introduction that was noted, or else has its own step.
  claim if succeeds {
    are_steps_for(result.steps, written.filter(line => not is_introduction(line)))
  }

  claim if succeeds {
    every line in written {
      if is_introduction(line) { has_met(result.learner, line.words[2]) }
    }
  }

  var replayed = Replay { learner: Learner.new(school) }
  for at, line in lines.read(log) {
    invariant are_steps_for(replayed.steps, written[..at].filter(done => not is_introduction(done)))
    invariant every done in written[..at] {
      if is_introduction(done) { has_met(replayed.learner, done.words[2]) }
    }

    match read_entry(line) {
      :introduction(maneuver) => replayed.learner.introduce(maneuver) catch e {
        fail line.bad("{e}")
      }
      :attempt(attempt) => replayed.record(line.number, attempt) catch e { fail line.bad("{e}") }
    }
  }

  replayed
}

fn Replay.record(edit self, line: Int, attempt: Attempt) {
  effect = @learner.record(attempt)
  @steps.push(Step { line, attempt, effect })
}

fn read_entry(line: Line) -> Entry {
  claim if succeeds {
    match result {
      :introduction(maneuver) => is_introduction(line) and line.words[2] == maneuver
      :attempt(attempt) => says(line, attempt) and not is_introduction(line)
    }
  }

  [day, clock, maneuver, event, ..] =
    line.words else fail line.bad("expected a date, a time, a maneuver and what happened")
  date = time.Date.parse(day) else fail line.bad("expected a date such as 2027-01-04, not {day}")
  time_of_day = time.TimeOfDay.parse(clock)
    else fail line.bad("expected a time such as 09:30 or 09:30:15, not {clock}")

  details = line.words[4..]
  if event == "introduced" {
    if not details.is_empty() { fail line.bad("expected nothing after introduced") }
    return :introduction(maneuver)
  }

  outcome = Outcome.from_name(event)
    else fail line.bad("expected introduced, success, failure or critical, not {event}")

  // Help has no default, or a prompt that was left out would count as an unaided success.
  [help_word, ..] = details else fail line.bad("expected unaided, prompted or assisted at the end")
  help = Help.from_name(help_word)
    else fail line.bad("expected unaided, prompted or assisted, not {help_word}")

  :attempt(Attempt { at: date.at(time_of_day), maneuver, outcome, help, conditions: details[1..] })
}

// The rest of this file defines the claims' terms.

pub spec fn is_introduction(line: Line) -> Bool {
  line.words.size == 4 and line.words[3] == "introduced"
}

// The time that a line begins with.
pub spec fn time_on(line: Line) -> Moment? {
  date = try time.Date.parse(try line.words.get(0))
  date.at(try time.TimeOfDay.parse(try line.words.get(1)))
}

// Whether the line's words are this attempt, with none left over.
pub spec fn says(line: Line, attempt: Attempt) -> Bool {
  line.words.size >= 5
    and time_on(line) == attempt.at
    and line.words[2] == attempt.maneuver
    and line.words[3] == attempt.outcome.name
    and line.words[4] == attempt.help.name
    and line.words[5..] == attempt.conditions
}

pub spec fn are_steps_for(steps: [Step], written: [Line]) -> Bool {
  steps.size == written.size and every at, step in steps {
    step.line == written[at].number and says(written[at], step.attempt)
  }
}

pub spec fn has_recorded(learner: Learner, attempt: Attempt) -> Bool {
  any id in 0..learner.skills.size {
    learner.history.get((id, attempt.at)) is some(recorded)
      and is_same_observation(recorded, attempt)
  }
}

pub spec fn has_met(learner: Learner, name: Str) -> Bool {
  any id, maneuver in learner.curriculum.maneuvers {
    maneuver.name == name and learner.skills[id].stage != :not_introduced
  }
}
