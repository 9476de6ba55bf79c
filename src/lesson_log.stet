// Replays one learner's lesson log. README.md describes the format.
part terms/lesson_log, lemmas/lesson_log

import system
import time
import ./attempt { Attempt, Help, Outcome }
import ./curriculum { Curriculum, Maneuver, Problem, rests_on }
import ./day { Day, day_of, moment_text }
import ./learner {
  Learner, Refusal, is_same_observation, last_counted_after, left_after, unexpired,
}
import ./lines { BadLine, Line }
import ./skill { Effect, Skill }

// An attempt in the log, and what it did. Its note is kept here, where the learner can't see it, so
// that it plays no part in what counts or in whether two entries agree.
pub data Step { line: Int, attempt: Attempt, note: Text?, effect: Effect }

// What an instructor wrote about the attempt at that time.
pub data Note { at: Moment, text: Text }

pub type Replay {
  pub readonly learner: Learner,
  pub readonly steps: List<Step> = [],
  pub readonly on: time.Date? = none,  // The day that the standings were asked for.
}
  // The learner was given the steps' attempts, in order, and no others.
  claim @learner.history.values()
    == @steps.filter(step => step.effect != :repeated).map(step => step.attempt)

  // That leaves out only the repeats of what's there.
  claim every step in @steps { has_recorded(@learner, step.attempt) }

  // Someone who follows the steps' effects, and lets successes expire between them, ends up with
  // just the successes that count.
  claim every id in 0..@learner.skills.size { is_explained_by(@steps, @learner, id) }

const letters = ascii_set_where(byte => byte.is_letter())

type Entry = comment | introduction(maneuver: Text) | attempt(Attempt, note: Text?)

// A bad line fails the whole replay, because the one that's skipped might be a critical fault.
// Nor are the lines sorted, since a fault with a mistyped date would move to where it costs
// nothing. The standings are for the end of the day `on`, or else for the last attempt's day.
pub fn replay(take school: Curriculum, log: Str, on: time.Date? = none) -> Replay fails BadLine {
  spec written = lines.read_with_comments(log)
  claim if succeeds { identical(result.learner.curriculum, old school) }

  // The standings are for the day that was asked for, and no attempt is later.
  claim if succeeds { result.on == on }
  claim if succeeds and on is some(date) {
    result.learner.today == date.day_number()
      and every step in result.steps { day_of(step.attempt.at) <= date.day_number() }
  }

  // Each line is a comment or an introduction that was noted, or else has its own step.
  claim if succeeds {
    are_steps_for(result.steps, written.filter(line => is_attempt(line)))
  }

  claim if succeeds {
    every line in written {
      if is_introduction(line) { has_met(result.learner, line.words[2]) }
    }
  }

  // No critical fault is skipped: what counts toward its maneuver, or one above it, came later.
  claim if succeeds {
    every line in written {
      if line.words.get(3) == "critical" { has_heeded(result.learner, line) }
    }
  }

  // No success is made up: each one that counts is on a line that says "success unaided".
  claim if succeeds {
    every skill in result.learner.skills {
      every success in skill.evidence.successes {
        any line in written {
          says(line, success) and line.words[3] == "success" and line.words[4] == "unaided"
        }
      }
    }
  }

  // Wherever a line tells of help or a mistake, what it observed doesn't count as a success.
  claim if succeeds {
    every line in written {
      if tells_of_help_or_mistake(line) { not has_counted(result.learner, line) }
    }
  }

  // No word in a note is ever taken as a condition.
  claim if succeeds {
    every step in result.steps {
      any line in written {
        line.number == step.line and are_ahead_of_any_note(step.attempt.conditions, line)
      }
    }
  }

  // A note is only given with the maneuver and time that it was written for.
  claim if succeeds {
    every maneuver, note in result.latest_notes() {
      any line in written {
        time_on(line) == note.at and line.words.get(2) == maneuver and is_note_on(line, note.text)
      }
    }
  }

  var replayed = Replay { learner: Learner.new(school), on }
  for at, line in lines.read_with_comments(log) {
    // Said here because the search for it is slow otherwise.
    invariant identical(replayed.learner.curriculum, old school)
    invariant are_steps_for(replayed.steps, written[..at].filter(done => is_attempt(done)))
    invariant every done in written[..at] {
      if is_introduction(done) { has_met(replayed.learner, done.words[2]) }
    }

    line.check_words()
    match read_entry(line) {
      :comment => {}
      :introduction(maneuver) => replayed.learner.introduce(maneuver) catch e {
        fail line.bad("{e}")
      }
      :attempt(attempt, _) if on is some(date) and day_of(attempt.at) > date.day_number() =>
        fail line.bad("this attempt is later than {date}, the day that was asked for")
      :attempt(attempt, note) => replayed.record(line.number, attempt, note) catch e {
        fail line.bad(match e {
          Refusal(refusal) => replayed.describe_clash(attempt, refusal)
          Problem(problem) => problem.text()
        })
      }
    }

    check_nothing_runs_on(line)
  }

  if on is some(date) { replayed.end_on(date) }

  prove every line in written {
    if line.words.get(3) == "critical" { has_heeded(replayed.learner, line) }
  } by {
    fault_is_heeded(replayed, written.filter(other => is_attempt(other)), line)
  }

  prove every skill in replayed.learner.skills {
    every success in skill.evidence.successes {
      any line in written { says(line, success) }
    }
  } by {
    success_is_written(replayed, written.filter(other => is_attempt(other)), skill, success)
  }

  prove every line in written {
    if tells_of_help_or_mistake(line) { not has_counted(replayed.learner, line) }
  } by {
    prove is_attempt(line)
    only_plain_successes_count(replayed, written.filter(other => is_attempt(other)), line)
  }

  // Said here because the search for it is slow otherwise.
  prove every step in replayed.steps {
    any line in written { line.number == step.line and says(line, step.attempt) }
  }

  replayed
}

// The note of the latest recorded attempt at each maneuver that has one, by the maneuver's name.
pub fn Replay.latest_notes(self) -> Map<Text, Note> {
  claim every step in @steps {
    if is_noted(step) { result.has(step.attempt.maneuver) }
  }

  claim every maneuver, note in result {
    any at in 0..@steps.size { is_latest_note(@steps, at, maneuver, note) }
  }

  var notes = Map<Text, Note>()
  for step in @steps {
    if step.note is some(text) and step.effect != :repeated {
      notes[step.attempt.maneuver] = Note { at: step.attempt.at, text }
    }
  }

  notes
}

fn Replay.record(edit self, line: Int, attempt: Attempt, take note: Text?) {
  spec had = @learner.history.values()
  effect = @learner.record(attempt)

  // Said here because the search for it is slow otherwise.
  prove @learner.history.values() == if effect == :repeated { had } else { had + [attempt] }
  prove has_recorded(@learner, attempt)
  prove every step in @steps { has_recorded(@learner, step.attempt) }
  @steps.push(Step { line, attempt, note, effect })
}

fn Replay.end_on(edit self, date: time.Date) {
  @learner = @learner.as_of(date.day_number()) catch _ {
    panic("a later attempt was refused at its line")
  }
}

// Names the line that a refused attempt clashes with, since the mistake may be in either.
fn Replay.describe_clash(self, refused: Attempt, refusal: Refusal) -> LogLine {
  match refusal {
    :contradicts_earlier_entry => {
      first = @steps.first_where(step => {
        step.attempt.maneuver == refused.maneuver and step.attempt.at == refused.at
      }) else panic("the observation was entered above")

      "line {first.line} says something else about this maneuver at this time"
    }
    :out_of_order => {
      latest = @steps.last_where(step => step.effect != :repeated)
        else panic("a later attempt was recorded above")
      at = system.unquoted_line(moment_text(latest.attempt.at))
      "this attempt happened before the one on line {latest.line}, at {at}"
    }
    :day_is_past => panic("only attempts have moved the day on, so this one is out of order")
  }
}

fn read_entry(line: Line) -> Entry {
  claim if is_introduction(line) and time_on(line) is not none { succeeds }
  claim every attempt: Attempt {
    if says(line, attempt) { fails == is_belied_by_note(line) }
  }

  claim if succeeds {
    match result {
      :comment => line.words.is_empty()
      :introduction(maneuver) => is_introduction(line) and line.words[2] == maneuver
      :attempt(attempt, note) => says(line, attempt) and is_note_on(line, note) and is_attempt(line)
    }
  }

  if line.words.is_empty() { return :comment }

  [day, clock, maneuver, event, ..] =
    line.words else fail line.bad("expected a date, a time, a maneuver and what happened")
  date = time.Date.parse(day) else fail line.bad("expected a date such as 2027-01-04, not {day}")
  time_of_day = time.TimeOfDay.parse(clock)
    else fail line.bad("expected a time such as 09:30 or 09:30:15, not {clock}")

  details = line.words[4..]
  if event == "introduced" {
    if not details.is_empty() { fail line.bad("expected nothing after introduced") }
    return :introduction(maneuver)
  }

  outcome = Outcome.from_name(event)
    else fail line.bad("expected introduced, success, failure or critical, not {event}")

  // Help has no default, or a prompt that was left out would count as an unaided success.
  [help_word, ..] = details else fail line.bad("expected unaided, prompted or assisted at the end")
  help = Help.from_name(help_word)
    else fail line.bad("expected unaided, prompted or assisted, not {help_word}")

  (conditions, note) = read_conditions_and_note(line)
  :attempt(Attempt { at: date.at(time_of_day), maneuver, outcome, help, conditions }, note)
}

// Both come after an attempt's first five words, of which the maneuver may be called note too.
fn read_conditions_and_note(line: Line) -> (List<Text>, Text?) {
  rest = line.words[5..]
  count = rest.find("note") else return (rest, none)
  if count == rest.size - 1 { fail line.bad("expected some text after note") }

  // A line that tells of help or a mistake must never count, and to pass over it would hide that.
  if line.words[3] == "success" and line.words[4] == "unaided" {
    for written in rest[count + 1..] {
      if word_for_help_or_mistake(written.lower_ascii()) is some(word) {
        fail line.bad(
          "the note on an unaided success can't say {word}, so correct the entry or reword the note"
        )
      }
    }
  }

  (rest[..count], line.text_from(5 + count + 1))
}

// The first run of letters that tells of help or a mistake. `text` has to be in lower case.
fn word_for_help_or_mistake(text: [u8]) -> Text? {
  claim (result is not none) == has_telling_run(text)

  var start = 0
  while start < text.size {
    end = text.skip(start, letters)
    run = text[start..end]
    if run is "prompted" | "assisted" | "failure" | "critical" { return run.utf8_lossy() }
    start = end + 1
  }

  none
}

// An attempt that has lost the line break before it would pass for part of a note or a comment. One
// with just a # before it was commented out on purpose.
fn check_nothing_runs_on(line: Line) {
  words = line.all_words()
  for at in 0..words.size - 3 {
    if Outcome.from_name(words[at + 3]) is none { continue }
    (day, clock) = (words[at].last_bytes("YYYY-MM-DD".size), words[at + 1])
    if time.Date.parse(day) is none or time.TimeOfDay.parse(clock) is none { continue }
    if words[..at + 1].join("").trim_suffix(day) is not "" | "#" {
      start = system.unquoted_line("{day} {clock}")
      fail line.bad("the attempt at {start} comes after other text, so give it a line of its own")
    }
  }
}
