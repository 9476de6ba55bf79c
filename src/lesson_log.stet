// Replays one learner's lesson log, whose lines are read by src/log_entry.stet.
part terms/lesson_log, lemmas/lesson_log

import system
import time
import ./attempt { Attempt }
import ./curriculum { Curriculum, Maneuver, Problem, rests_on }
import ./day { Day, day_of, moment_text }
import ./learner {
  Learner, Refusal, is_same_observation, last_counted_after, left_after, unexpired,
}
import ./log_entry {
  are_ahead_of_any_note, has_telling_run, is_attempt, is_belied_by_note, is_introduction,
  is_note_on, says, tells_of_help_or_mistake, time_on,
}
import ./lines { BadLine, Line }
import ./skill { Effect, Skill }

// An attempt in the log, and what it did. Its note is kept here, where the learner can't see it, so
// that it plays no part in what counts or in whether two entries agree.
pub data Step { line: Int, attempt: Attempt, note: Text?, effect: Effect }

// What an instructor wrote about the attempt at that time.
pub data Note { at: Moment, text: Text }

pub type Replay {
  pub readonly learner: Learner,
  pub readonly steps: List<Step> = [],
  pub readonly on: time.Date? = none,  // The day that the standings were asked for.
}
  // The learner was given the steps' attempts, in order, and no others.
  claim @learner.history.values()
    == @steps.filter(step => step.effect != :repeated).map(step => step.attempt)

  // That leaves out only the repeats of what's there.
  claim every step in @steps { has_recorded(@learner, step.attempt) }

  // Someone who follows the steps' effects, and lets successes expire between them, ends up with
  // just the successes that count.
  claim every id in 0..@learner.skills.size { is_explained_by(@steps, @learner, id) }

// A bad line fails the whole replay, because the one that's skipped might be a critical fault.
// Nor are the lines sorted, since a fault with a mistyped date would move to where it costs
// nothing. The standings are for the end of the day `on`, or else for the last attempt's day.
pub fn replay(take school: Curriculum, log: Str, on: time.Date? = none) -> Replay fails BadLine {
  spec written = lines.read_with_comments(log)
  claim if succeeds { identical(result.learner.curriculum, old school) }

  // The standings are for the day that was asked for, and no attempt is later.
  claim if succeeds { result.on == on }
  claim if succeeds and on is some(date) {
    result.learner.today == date.day_number()
      and every step in result.steps { day_of(step.attempt.at) <= date.day_number() }
  }

  // Each line is a comment or an introduction that was noted, or else has its own step.
  claim if succeeds {
    are_steps_for(result.steps, written.filter(line => is_attempt(line)))
  }

  claim if succeeds {
    every line in written {
      if is_introduction(line) { has_met(result.learner, line.words[2]) }
    }
  }

  // No critical fault is skipped: what counts toward its maneuver, or one above it, came later.
  claim if succeeds {
    every line in written {
      if line.words.get(3) == "critical" { has_heeded(result.learner, line) }
    }
  }

  // No success is made up: each one that counts is on a line that says "success unaided".
  claim if succeeds {
    every skill in result.learner.skills {
      every success in skill.evidence.successes {
        any line in written {
          says(line, success) and line.words[3] == "success" and line.words[4] == "unaided"
        }
      }
    }
  }

  // Wherever a line tells of help or a mistake, what it observed doesn't count as a success.
  claim if succeeds {
    every line in written {
      if tells_of_help_or_mistake(line) { not has_counted(result.learner, line) }
    }
  }

  // No word in a note is ever taken as a condition.
  claim if succeeds {
    every step in result.steps {
      any line in written {
        line.number == step.line and are_ahead_of_any_note(step.attempt.conditions, line)
      }
    }
  }

  // A note is only given with the maneuver and time that it was written for.
  claim if succeeds {
    every maneuver, note in result.latest_notes() {
      any line in written {
        time_on(line) == note.at and line.words.get(2) == maneuver and is_note_on(line, note.text)
      }
    }
  }

  var replayed = Replay { learner: Learner.new(school), on }
  for at, line in lines.read_with_comments(log) {
    // Said here because the search for it is slow otherwise.
    invariant identical(replayed.learner.curriculum, old school)
    invariant are_steps_for(replayed.steps, written[..at].filter(done => is_attempt(done)))
    invariant every done in written[..at] {
      if is_introduction(done) { has_met(replayed.learner, done.words[2]) }
    }

    line.check_words()
    match log_entry.read(line) {
      :comment => {}
      :introduction(maneuver) => replayed.learner.introduce(maneuver) catch e {
        fail line.bad("{e}")
      }
      :attempt(attempt, _) if on is some(date) and day_of(attempt.at) > date.day_number() =>
        fail line.bad("this attempt is later than {date}, the day that was asked for")
      :attempt(attempt, note) => replayed.record(line.number, attempt, note) catch e {
        fail line.bad(match e {
          Refusal(refusal) => replayed.describe_clash(attempt, refusal)
          Problem(problem) => problem.text()
        })
      }
    }

    // This comes last so that a line with another mistake too, even a clash that only shows as it's
    // recorded, is refused for that one. Recording it did no harm, since a refusal ends the replay.
    log_entry.check_nothing_runs_on(line)
  }

  if on is some(date) { replayed.end_on(date) }

  prove every line in written {
    if line.words.get(3) == "critical" { has_heeded(replayed.learner, line) }
  } by {
    fault_is_heeded(replayed, written.filter(other => is_attempt(other)), line)
  }

  prove every skill in replayed.learner.skills {
    every success in skill.evidence.successes {
      any line in written { says(line, success) }
    }
  } by {
    success_is_written(replayed, written.filter(other => is_attempt(other)), skill, success)
  }

  prove every line in written {
    if tells_of_help_or_mistake(line) { not has_counted(replayed.learner, line) }
  } by {
    prove is_attempt(line)
    only_plain_successes_count(replayed, written.filter(other => is_attempt(other)), line)
  }

  // Said here because the search for it is slow otherwise.
  prove every step in replayed.steps {
    any line in written { line.number == step.line and says(line, step.attempt) }
  }

  replayed
}

// The note of the latest recorded attempt at each maneuver that has one, by the maneuver's name.
pub fn Replay.latest_notes(self) -> Map<Text, Note> {
  claim every step in @steps {
    if is_noted(step) { result.has(step.attempt.maneuver) }
  }

  claim every maneuver, note in result {
    any at in 0..@steps.size { is_latest_note(@steps, at, maneuver, note) }
  }

  var notes = Map<Text, Note>()
  for step in @steps {
    if step.note is some(text) and step.effect != :repeated {
      notes[step.attempt.maneuver] = Note { at: step.attempt.at, text }
    }
  }

  notes
}

fn Replay.record(edit self, line: Int, attempt: Attempt, take note: Text?) {
  spec had = @learner.history.values()
  effect = @learner.record(attempt)

  // Said here because the search for it is slow otherwise.
  prove @learner.history.values() == if effect == :repeated { had } else { had + [attempt] }
  prove has_recorded(@learner, attempt)
  prove every step in @steps { has_recorded(@learner, step.attempt) }
  @steps.push(Step { line, attempt, note, effect })
}

fn Replay.end_on(edit self, date: time.Date) {
  @learner = @learner.as_of(date.day_number()) catch _ {
    panic("a later attempt was refused at its line")
  }
}

// Names the line that a refused attempt clashes with, since the mistake may be in either.
fn Replay.describe_clash(self, refused: Attempt, refusal: Refusal) -> LogLine {
  match refusal {
    :contradicts_earlier_entry => {
      first = @steps.first_where(step => {
        step.attempt.maneuver == refused.maneuver and step.attempt.at == refused.at
      }) else panic("the observation was entered above")

      "line {first.line} says something else about this maneuver at this time"
    }
    :out_of_order => {
      latest = @steps.last_where(step => step.effect != :repeated)
        else panic("a later attempt was recorded above")
      at = system.unquoted_line(moment_text(latest.attempt.at))
      "this attempt happened before the one on line {latest.line}, at {at}"
    }
    :day_is_past => panic("only attempts have moved the day on, so this one is out of order")
  }
}
