// Replays one learner's lesson log. README.md describes the format.
import system
import time
import ./attempt { Attempt, Help, Outcome }
import ./curriculum { Curriculum, Maneuver, Problem, rests_on }
import ./day { Day, day_of }
import ./learner {
  Learner, Refusal, is_same_observation, last_counted_after, left_after, unexpired,
}
import ./lines { BadLine, Line }
import ./skill { Effect, Skill }

// An attempt in the log, and what it did. Its note is kept here, where the learner can't see it, so
// that it plays no part in what counts or in whether two entries agree.
pub data Step { line: Int, attempt: Attempt, note: Text?, effect: Effect }

// What an instructor wrote about the attempt at that time.
pub data Note { at: Moment, text: Text }

pub type Replay {
  pub readonly learner: Learner,
  pub readonly steps: List<Step> = [],
  pub readonly on: time.Date? = none,  // The day that the standings were asked for.
}
  // The learner was given the steps' attempts, in order, and no others.
  claim @learner.history.values()
    == @steps.filter(step => step.effect != :repeated).map(step => step.attempt)

  // That leaves out only the repeats of what's there.
  claim every step in @steps { has_recorded(@learner, step.attempt) }

  // Someone who follows the steps' effects, and lets successes expire between them, ends up with
  // just the successes that count.
  claim every id in 0..@learner.skills.size { is_explained_by(@steps, @learner, id) }

const letters = ascii_set_where(byte => byte.is_letter())

type Entry = comment | introduction(maneuver: Text) | attempt(Attempt, note: Text?)

// A bad line fails the whole replay, because the one that's skipped might be a critical fault.
// Nor are the lines sorted, since a fault with a mistyped date would move to where it costs
// nothing. The standings are for the end of the day `on`, or else for the last attempt's day.
pub fn replay(take school: Curriculum, log: Str, on: time.Date? = none) -> Replay fails BadLine {
  spec written = lines.read_with_comments(log)
  claim if succeeds { identical(result.learner.curriculum, old school) }

  // The standings are for the day that was asked for, and no attempt is later.
  claim if succeeds { result.on == on }
  claim if succeeds and on is some(date) {
    result.learner.today == date.day_number()
      and every step in result.steps { day_of(step.attempt.at) <= date.day_number() }
  }

  // Each line is a comment or an introduction that was noted, or else has its own step.
  claim if succeeds {
    are_steps_for(result.steps, written.filter(line => is_attempt(line)))
  }

  claim if succeeds {
    every line in written {
      if is_introduction(line) { has_met(result.learner, line.words[2]) }
    }
  }

  // No critical fault is skipped: what counts toward its maneuver, or one above it, came later.
  claim if succeeds {
    every line in written {
      if line.words.get(3) == "critical" { has_heeded(result.learner, line) }
    }
  }

  // No success is made up: each one that counts is on a line that says "success unaided".
  claim if succeeds {
    every skill in result.learner.skills {
      every success in skill.evidence.successes {
        any line in written {
          says(line, success) and line.words[3] == "success" and line.words[4] == "unaided"
        }
      }
    }
  }

  // Wherever a line tells of help or a mistake, what it observed doesn't count as a success.
  claim if succeeds {
    every line in written {
      if tells_of_help_or_mistake(line) { not has_counted(result.learner, line) }
    }
  }

  // No word in a note is ever taken as a condition.
  claim if succeeds {
    every step in result.steps {
      any line in written {
        line.number == step.line and are_ahead_of_any_note(step.attempt.conditions, line)
      }
    }
  }

  // A note is only given with the maneuver and time that it was written for.
  claim if succeeds {
    every maneuver, note in result.latest_notes() {
      any line in written {
        time_on(line) == note.at and line.words.get(2) == maneuver and is_note_on(line, note.text)
      }
    }
  }

  var replayed = Replay { learner: Learner.new(school), on }
  for at, line in lines.read_with_comments(log) {
    // Said here because the search for it is slow otherwise.
    invariant identical(replayed.learner.curriculum, old school)
    invariant are_steps_for(replayed.steps, written[..at].filter(done => is_attempt(done)))
    invariant every done in written[..at] {
      if is_introduction(done) { has_met(replayed.learner, done.words[2]) }
    }

    line.check_words()
    match read_entry(line) {
      :comment => {}
      :introduction(maneuver) => replayed.learner.introduce(maneuver) catch e {
        fail line.bad("{e}")
      }
      :attempt(attempt, _) if on is some(date) and day_of(attempt.at) > date.day_number() =>
        fail line.bad("this attempt is later than {date}, the day that was asked for")
      :attempt(attempt, note) => replayed.record(line.number, attempt, note) catch e {
        fail line.bad(match e {
          Refusal(refusal) => replayed.describe_clash(attempt, refusal)
          Problem(problem) => problem.text()
        })
      }
    }

    check_nothing_runs_on(line)
  }

  if on is some(date) { replayed.end_on(date) }

  prove every line in written {
    if line.words.get(3) == "critical" { has_heeded(replayed.learner, line) }
  } by {
    fault_is_heeded(replayed, written.filter(other => is_attempt(other)), line)
  }

  prove every skill in replayed.learner.skills {
    every success in skill.evidence.successes {
      any line in written { says(line, success) }
    }
  } by {
    success_is_written(replayed, written.filter(other => is_attempt(other)), skill, success)
  }

  prove every line in written {
    if tells_of_help_or_mistake(line) { not has_counted(replayed.learner, line) }
  } by {
    prove is_attempt(line)
    only_plain_successes_count(replayed, written.filter(other => is_attempt(other)), line)
  }

  // Said here because the search for it is slow otherwise.
  prove every step in replayed.steps {
    any line in written { line.number == step.line and says(line, step.attempt) }
  }

  replayed
}

// The note of the latest recorded attempt at each maneuver that has one, by the maneuver's name.
pub fn Replay.latest_notes(self) -> Map<Text, Note> {
  claim every step in @steps {
    if is_noted(step) { result.has(step.attempt.maneuver) }
  }

  claim every maneuver, note in result {
    any at in 0..@steps.size { is_latest_note(@steps, at, maneuver, note) }
  }

  var notes = Map<Text, Note>()
  for step in @steps {
    if step.note is some(text) and step.effect != :repeated {
      notes[step.attempt.maneuver] = Note { at: step.attempt.at, text }
    }
  }

  notes
}

fn Replay.record(edit self, line: Int, attempt: Attempt, take note: Text?) {
  spec had = @learner.history.values()
  effect = @learner.record(attempt)

  // Said here because the search for it is slow otherwise.
  prove @learner.history.values() == if effect == :repeated { had } else { had + [attempt] }
  prove has_recorded(@learner, attempt)
  prove every step in @steps { has_recorded(@learner, step.attempt) }
  @steps.push(Step { line, attempt, note, effect })
}

fn Replay.end_on(edit self, date: time.Date) {
  @learner = @learner.as_of(date.day_number()) catch _ {
    panic("a later attempt was refused at its line")
  }
}

// Names the line that a refused attempt clashes with, since the mistake may be in either.
fn Replay.describe_clash(self, refused: Attempt, refusal: Refusal) -> LogLine {
  match refusal {
    :contradicts_earlier_entry => {
      first = @steps.first_where(step => {
        step.attempt.maneuver == refused.maneuver and step.attempt.at == refused.at
      }) else panic("the observation was entered above")

      "line {first.line} says something else about this maneuver at this time"
    }
    :out_of_order => {
      latest = @steps.last_where(step => step.effect != :repeated)
        else panic("a later attempt was recorded above")
      at = system.unquoted_line(when(latest.attempt.at))
      "this attempt happened before the one on line {latest.line}, at {at}"
    }
    :day_is_past => panic("only attempts have moved the day on, so this one is out of order")
  }
}

// Writes a time as the log does, with seconds only if it has any.
pub fn when(moment: Moment) -> Text {
  clock = "{time.time_of_day(moment)}"
  "{time.date(moment)} {clock.trim_suffix(":00")}"
}

fn read_entry(line: Line) -> Entry {
  claim if is_introduction(line) and time_on(line) is not none { succeeds }
  claim every attempt: Attempt {
    if says(line, attempt) { fails == is_belied_by_note(line) }
  }

  claim if succeeds {
    match result {
      :comment => line.words.is_empty()
      :introduction(maneuver) => is_introduction(line) and line.words[2] == maneuver
      :attempt(attempt, note) => says(line, attempt) and is_note_on(line, note) and is_attempt(line)
    }
  }

  if line.words.is_empty() { return :comment }

  [day, clock, maneuver, event, ..] =
    line.words else fail line.bad("expected a date, a time, a maneuver and what happened")
  date = time.Date.parse(day) else fail line.bad("expected a date such as 2027-01-04, not {day}")
  time_of_day = time.TimeOfDay.parse(clock)
    else fail line.bad("expected a time such as 09:30 or 09:30:15, not {clock}")

  details = line.words[4..]
  if event == "introduced" {
    if not details.is_empty() { fail line.bad("expected nothing after introduced") }
    return :introduction(maneuver)
  }

  outcome = Outcome.from_name(event)
    else fail line.bad("expected introduced, success, failure or critical, not {event}")

  // Help has no default, or a prompt that was left out would count as an unaided success.
  [help_word, ..] = details else fail line.bad("expected unaided, prompted or assisted at the end")
  help = Help.from_name(help_word)
    else fail line.bad("expected unaided, prompted or assisted, not {help_word}")

  (conditions, note) = read_conditions_and_note(line)
  :attempt(Attempt { at: date.at(time_of_day), maneuver, outcome, help, conditions }, note)
}

// Both come after an attempt's first five words, of which the maneuver may be called note too.
fn read_conditions_and_note(line: Line) -> (List<Text>, Text?) {
  rest = line.words[5..]
  count = rest.find("note") else return (rest, none)
  if count == rest.size - 1 { fail line.bad("expected some text after note") }

  // A line that tells of help or a mistake must never count, and to pass over it would hide that.
  if line.words[3] == "success" and line.words[4] == "unaided" {
    for written in rest[count + 1..] {
      if word_for_help_or_mistake(written.lower_ascii()) is some(word) {
        fail line.bad(
          "the note on an unaided success can't say {word}, so correct the entry or reword the note"
        )
      }
    }
  }

  (rest[..count], line.text_from(5 + count + 1))
}

// The first run of letters that tells of help or a mistake. `text` has to be in lower case.
fn word_for_help_or_mistake(text: [u8]) -> Text? {
  claim (result is not none) == has_telling_run(text)

  var start = 0
  while start < text.size {
    end = text.skip(start, letters)
    run = text[start..end]
    if run is "prompted" | "assisted" | "failure" | "critical" { return run.utf8_lossy() }
    start = end + 1
  }

  none
}

// An attempt that has lost the line break before it would pass for part of a note or a comment. One
// with just a # before it was commented out on purpose.
fn check_nothing_runs_on(line: Line) {
  words = line.all_words()
  for at in 0..words.size - 3 {
    if Outcome.from_name(words[at + 3]) is none { continue }
    (day, clock) = (words[at].last_bytes("YYYY-MM-DD".size), words[at + 1])
    if time.Date.parse(day) is none or time.TimeOfDay.parse(clock) is none { continue }
    if words[..at + 1].join("").trim_suffix(day) is not "" | "#" {
      start = system.unquoted_line("{day} {clock}")
      fail line.bad("the attempt at {start} comes after other text, so give it a line of its own")
    }
  }
}

// The rest of this file defines the claims' terms.

pub spec fn is_introduction(line: Line) -> Bool {
  line.words.size == 4 and line.words[3] == "introduced"
}

pub spec fn is_attempt(line: Line) -> Bool {
  not line.words.is_empty() and not is_introduction(line)
}

// The time that a line begins with.
pub spec fn time_on(line: Line) -> Moment? {
  date = try time.Date.parse(try line.words.get(0))
  date.at(try time.TimeOfDay.parse(try line.words.get(1)))
}

// Whether the line's words are this attempt, with none left over but a note that isn't empty.
pub spec fn says(line: Line, attempt: Attempt) -> Bool {
  end = 5 + attempt.conditions.size
  line.words.size >= end
    and time_on(line) == attempt.at
    and line.words[2] == attempt.maneuver
    and line.words[3] == attempt.outcome.name
    and line.words[4] == attempt.help.name
    and line.words[5..end] == attempt.conditions
    and not attempt.conditions.has("note")
    and (line.words.size == end or (line.words[end] == "note" and line.words.size > end + 1))
}

pub spec fn are_steps_for(steps: [Step], written: [Line]) -> Bool {
  steps.size == written.size and every at, step in steps {
    step.line == written[at].number
      and says(written[at], step.attempt)
      and is_note_on(written[at], step.note)
      and not is_belied_by_note(written[at])
  }
}

// Whether `note` is all that follows the first word "note" after the line's help. It's none if
// there's no such word.
pub spec fn is_note_on(line: Line, note: Text?) -> Bool {
  if line.words.size < 5 { return false }
  text = note else return not line.words[5..].has("note")
  any at in 5..line.words.size - 1 {
    line.words[at] == "note"
      and not line.words[5..at].has("note")
      and text == line.text_from(at + 1)
  }
}

// Whether each condition is written after the line's help, with no word "note" before it there.
pub spec fn are_ahead_of_any_note(conditions: [Text], line: Line) -> Bool {
  every condition in conditions {
    any at in 5..line.words.size {
      line.words[at] == condition and not line.words[5..at + 1].has("note")
    }
  }
}

// Whether the step's attempt was recorded, and has a note.
pub spec fn is_noted(step: Step) -> Bool { step.effect != :repeated and step.note is not none }

// Whether `note` is from the step at `at`, and that's the last one at `maneuver` that's noted.
pub spec fn is_latest_note(steps: [Step], at: Int, maneuver: Str, note: Note) -> Bool {
  steps.get(at) is some(step)
    and is_noted(step)
    and step.attempt.maneuver == maneuver
    and step.attempt.at == note.at
    and step.note == note.text
    and every later in at + 1..steps.size {
      not (is_noted(steps[later]) and steps[later].attempt.maneuver == maneuver)
    }
}

pub spec fn has_recorded(learner: Learner, attempt: Attempt) -> Bool {
  any id in 0..learner.skills.size {
    learner.history.get((id, attempt.at)) is some(recorded)
      and is_same_observation(recorded, attempt)
  }
}

pub spec fn has_met(learner: Learner, name: Str) -> Bool {
  any id, maneuver in learner.curriculum.maneuvers {
    maneuver.name == name and learner.skills[id].stage != :not_introduced
  }
}

// Whether all that counts toward the line's maneuver, and those above it, is later than the line.
pub spec fn has_heeded(learner: Learner, fault: Line) -> Bool {
  maneuvers = learner.curriculum.maneuvers
  time_on(fault) is some(at) and any root, maneuver in maneuvers {
    fault.words.get(2) == maneuver.name and every id, skill in learner.skills {
      if rests_on(maneuvers, id, root) {
        every success in skill.evidence.successes { success.at > at }
      }
    }
  }
}

// Whether any word after the line's maneuver is one for help or a mistake.
pub spec fn tells_of_help_or_mistake(line: Line) -> Bool {
  notes_help_or_mistake(line) or any at in 3..line.words.size {
    line.words[at] is "prompted" | "assisted" | "failure" | "critical"
  }
}

// Whether the line's note has such a word, in any case and with any punctuation around it.
pub spec fn notes_help_or_mistake(line: Line) -> Bool {
  any at in 6..line.words.size {
    line.words[5..at].has("note") and has_telling_run(line.words[at].lower_ascii())
  }
}

pub spec fn has_telling_run(text: [u8]) -> Bool {
  any start in 0..text.size {
    any end in start + 1..=text.size {
      is_run_of_letters(text, start, end)
        and text[start..end] is "prompted" | "assisted" | "failure" | "critical"
    }
  }
}

// Whether `text[start..end]` is all letters, with no letter on either side.
pub spec fn is_run_of_letters(text: [u8], start: Int, end: Int) -> Bool {
  0 <= start < end <= text.size
    and (start == 0 or not text[start - 1].is_letter())
    and (end == text.size or not text[end].is_letter())
    and every at in start..end { text[at].is_letter() }
}

// Whether the line gives an unaided success, and then a note that tells of help or a mistake.
pub spec fn is_belied_by_note(line: Line) -> Bool {
  line.words.get(3) == "success" and line.words.get(4) == "unaided" and notes_help_or_mistake(line)
}

// Whether a success counts that has the line's time and maneuver.
pub spec fn has_counted(learner: Learner, line: Line) -> Bool {
  any skill in learner.skills {
    any success in skill.evidence.successes {
      time_on(line) == success.at and line.words.get(2) == success.maneuver
    }
  }
}

// Whether the steps, and the days since, give just the successes that count toward a maneuver.
pub spec fn is_explained_by(steps: [Step], learner: Learner, id: Size) -> Bool {
  maneuver = learner.curriculum.maneuvers[id]
  successes = learner.skills[id].evidence.successes
  today = learner.today else return steps.is_empty() and successes.is_empty()
  last = last_counted_by(steps, maneuver.name)
  successes == unexpired(left_by(steps, maneuver), maneuver, last, today)
    and (successes.is_empty() or learner.last_counted(id) == last)
}

// The successes that count toward a maneuver straight after the steps, going by nothing but their
// days and what they say they did.
pub spec fn left_by(steps: [Step], maneuver: Maneuver) -> [Attempt] {
  step = steps.last() else return []
  earlier = steps[..steps.size - 1]
  left = left_by(earlier, maneuver)
  if step.effect == :repeated { return left }
  had = unexpired(left, maneuver, last_counted_by(earlier, maneuver.name), day_of(step.attempt.at))
  left_after(had, maneuver.name, step.attempt, step.effect)
}

// The day of the last step that counted toward a maneuver, or none if that step earned it.
pub spec fn last_counted_by(steps: [Step], maneuver: Str) -> Day? {
  step = try steps.last()
  last_counted_after(
    last_counted_by(steps[..steps.size - 1], maneuver),
    maneuver,
    step.attempt,
    step.effect,
  )
}

proof fn fault_is_heeded(replayed: Replay, written: [Line], fault: Line) {
  require are_steps_for(replayed.steps, written),
    written.has(fault),
    fault.words.get(3) == "critical"
  claim has_heeded(replayed.learner, fault)

  if written.find(fault) is some(at) {
    attempt = replayed.steps[at].attempt
    prove has_recorded(replayed.learner, attempt)
  }
}

// The line's attempt is recorded with its help or its mistake, since no condition can stand for
// one, and no note on an unaided success tells of one.
proof fn only_plain_successes_count(replayed: Replay, written: [Line], line: Line) {
  require are_steps_for(replayed.steps, written), written.has(line), tells_of_help_or_mistake(line)
  claim not has_counted(replayed.learner, line)

  if written.find(line) is some(at) {
    attempt = replayed.steps[at].attempt
    prove has_recorded(replayed.learner, attempt)
    prove every condition in attempt.conditions { not curriculum.is_reserved(condition) }
    prove every word in line.words {
      if word is "prompted" | "assisted" | "failure" | "critical" {
        has_telling_run(word.lower_ascii())
      }
    } by {
      exact_word_is_a_run(word)
    }

    prove attempt.outcome != :success or attempt.help != :unaided
  }
}

proof fn exact_word_is_a_run(word: Str) {
  require word is "prompted" | "assisted" | "failure" | "critical"
  claim has_telling_run(word.lower_ascii())
}

proof fn success_is_written(replayed: Replay, written: [Line], skill: Skill, success: Attempt) {
  require are_steps_for(replayed.steps, written)
  require replayed.learner.skills.has(skill), skill.evidence.successes.has(success)
  claim any line in written { says(line, success) }

  prove replayed.learner.history.values().has(success)
  prove any step in replayed.steps { step.attempt == success }
}
