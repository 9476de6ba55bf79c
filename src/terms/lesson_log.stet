// The terms that the claims in src/lesson_log.stet use.
part of lesson_log

pub spec fn is_introduction(line: Line) -> Bool {
  line.words.size == 4 and line.words[3] == "introduced"
}

pub spec fn is_attempt(line: Line) -> Bool {
  not line.words.is_empty() and not is_introduction(line)
}

// The time that a line begins with.
pub spec fn time_on(line: Line) -> Moment? {
  date = try time.Date.parse(try line.words.get(0))
  date.at(try time.TimeOfDay.parse(try line.words.get(1)))
}

// Whether the line's words are this attempt, with none left over but a note that isn't empty.
pub spec fn says(line: Line, attempt: Attempt) -> Bool {
  end = 5 + attempt.conditions.size
  line.words.size >= end
    and time_on(line) == attempt.at
    and line.words[2] == attempt.maneuver
    and line.words[3] == attempt.outcome.name
    and line.words[4] == attempt.help.name
    and line.words[5..end] == attempt.conditions
    and not attempt.conditions.has("note")
    and (line.words.size == end or (line.words[end] == "note" and line.words.size > end + 1))
}

pub spec fn are_steps_for(steps: [Step], written: [Line]) -> Bool {
  steps.size == written.size and every at, step in steps {
    step.line == written[at].number
      and says(written[at], step.attempt)
      and is_note_on(written[at], step.note)
      and not is_belied_by_note(written[at])
  }
}

// Whether `note` is all that follows the first word "note" after the line's help. It's none if
// there's no such word.
pub spec fn is_note_on(line: Line, note: Text?) -> Bool {
  if line.words.size < 5 { return false }
  text = note else return not line.words[5..].has("note")
  any at in 5..line.words.size - 1 {
    line.words[at] == "note"
      and not line.words[5..at].has("note")
      and text == line.text_from(at + 1)
  }
}

// Whether each condition is written after the line's help, with no word "note" before it there.
pub spec fn are_ahead_of_any_note(conditions: [Text], line: Line) -> Bool {
  every condition in conditions {
    any at in 5..line.words.size {
      line.words[at] == condition and not line.words[5..at + 1].has("note")
    }
  }
}

// Whether the step's attempt was recorded, and has a note.
pub spec fn is_noted(step: Step) -> Bool { step.effect != :repeated and step.note is not none }

// Whether `note` is from the step at `at`, and that's the last one at `maneuver` that's noted.
pub spec fn is_latest_note(steps: [Step], at: Int, maneuver: Str, note: Note) -> Bool {
  steps.get(at) is some(step)
    and is_noted(step)
    and step.attempt.maneuver == maneuver
    and step.attempt.at == note.at
    and step.note == note.text
    and every later in at + 1..steps.size {
      not (is_noted(steps[later]) and steps[later].attempt.maneuver == maneuver)
    }
}

pub spec fn has_recorded(learner: Learner, attempt: Attempt) -> Bool {
  any id in 0..learner.skills.size {
    learner.history.get((id, attempt.at)) is some(recorded)
      and is_same_observation(recorded, attempt)
  }
}

pub spec fn has_met(learner: Learner, name: Str) -> Bool {
  any id, maneuver in learner.curriculum.maneuvers {
    maneuver.name == name and learner.skills[id].stage != :not_introduced
  }
}

// Whether all that counts toward the line's maneuver, and those above it, is later than the line.
pub spec fn has_heeded(learner: Learner, fault: Line) -> Bool {
  maneuvers = learner.curriculum.maneuvers
  time_on(fault) is some(at) and any root, maneuver in maneuvers {
    fault.words.get(2) == maneuver.name and every id, skill in learner.skills {
      if rests_on(maneuvers, id, root) {
        every success in skill.evidence.successes { success.at > at }
      }
    }
  }
}

// Whether any word after the line's maneuver is one for help or a mistake.
pub spec fn tells_of_help_or_mistake(line: Line) -> Bool {
  notes_help_or_mistake(line) or any at in 3..line.words.size {
    line.words[at] is "prompted" | "assisted" | "failure" | "critical"
  }
}

// Whether the line's note has such a word, in any case and with any punctuation around it.
pub spec fn notes_help_or_mistake(line: Line) -> Bool {
  any at in 6..line.words.size {
    line.words[5..at].has("note") and has_telling_run(line.words[at].lower_ascii())
  }
}

pub spec fn has_telling_run(text: [u8]) -> Bool {
  any start in 0..text.size {
    any end in start + 1..=text.size {
      is_run_of_letters(text, start, end)
        and text[start..end] is "prompted" | "assisted" | "failure" | "critical"
    }
  }
}

// Whether `text[start..end]` is all letters, with no letter on either side.
pub spec fn is_run_of_letters(text: [u8], start: Int, end: Int) -> Bool {
  0 <= start < end <= text.size
    and (start == 0 or not text[start - 1].is_letter())
    and (end == text.size or not text[end].is_letter())
    and every at in start..end { text[at].is_letter() }
}

// Whether the line gives an unaided success, and then a note that tells of help or a mistake.
pub spec fn is_belied_by_note(line: Line) -> Bool {
  line.words.get(3) == "success" and line.words.get(4) == "unaided" and notes_help_or_mistake(line)
}

// Whether a success counts that has the line's time and maneuver.
pub spec fn has_counted(learner: Learner, line: Line) -> Bool {
  any skill in learner.skills {
    any success in skill.evidence.successes {
      time_on(line) == success.at and line.words.get(2) == success.maneuver
    }
  }
}

// Whether the steps, and the days since, give just the successes that count toward a maneuver.
pub spec fn is_explained_by(steps: [Step], learner: Learner, id: Size) -> Bool {
  maneuver = learner.curriculum.maneuvers[id]
  successes = learner.skills[id].evidence.successes
  today = learner.today else return steps.is_empty() and successes.is_empty()
  last = last_counted_by(steps, maneuver.name)
  successes == unexpired(left_by(steps, maneuver), maneuver, last, today)
    and (successes.is_empty() or learner.last_counted(id) == last)
}

// The successes that count toward a maneuver straight after the steps, going by nothing but their
// days and what they say they did.
pub spec fn left_by(steps: [Step], maneuver: Maneuver) -> [Attempt] {
  step = steps.last() else return []
  earlier = steps[..steps.size - 1]
  left = left_by(earlier, maneuver)
  if step.effect == :repeated { return left }
  had = unexpired(left, maneuver, last_counted_by(earlier, maneuver.name), day_of(step.attempt.at))
  left_after(had, maneuver.name, step.attempt, step.effect)
}

// The day of the last step that counted toward a maneuver, or none if that step earned it.
pub spec fn last_counted_by(steps: [Step], maneuver: Str) -> Day? {
  step = try steps.last()
  last_counted_after(
    last_counted_by(steps[..steps.size - 1], maneuver),
    maneuver,
    step.attempt,
    step.effect,
  )
}
