// The terms that the claims in src/lesson_log.stet use.
part of lesson_log

pub spec fn are_steps_for(steps: [Step], written: [Line]) -> Bool {
  steps.size == written.size and every at, step in steps {
    step.line == written[at].number
      and says(written[at], step.attempt)
      and is_note_on(written[at], step.note)
      and not is_belied_by_note(written[at])
  }
}

// Whether the step's attempt was recorded, and has a note.
pub spec fn is_noted(step: Step) -> Bool { step.effect != :repeated and step.note is not none }

// Whether `note` is from the step at `at`, and that's the last one at `maneuver` that's noted.
pub spec fn is_latest_note(steps: [Step], at: Int, maneuver: Str, note: Note) -> Bool {
  steps.get(at) is some(step)
    and is_noted(step)
    and step.attempt.maneuver == maneuver
    and step.attempt.at == note.at
    and step.note == note.text
    and every later in at + 1..steps.size {
      not (is_noted(steps[later]) and steps[later].attempt.maneuver == maneuver)
    }
}

pub spec fn has_recorded(learner: Learner, attempt: Attempt) -> Bool {
  any id in 0..learner.skills.size {
    learner.history.get((id, attempt.at)) is some(recorded)
      and is_same_observation(recorded, attempt)
  }
}

pub spec fn has_met(learner: Learner, name: Str) -> Bool {
  any id, maneuver in learner.curriculum.maneuvers {
    maneuver.name == name and learner.skills[id].stage != :not_introduced
  }
}

// Whether all that counts toward the line's maneuver, and those above it, is later than the line.
pub spec fn has_heeded(learner: Learner, fault: Line) -> Bool {
  maneuvers = learner.curriculum.maneuvers
  time_on(fault) is some(at) and any root, maneuver in maneuvers {
    fault.words.get(2) == maneuver.name and every id, skill in learner.skills {
      if rests_on(maneuvers, id, root) {
        every success in skill.evidence.successes { success.at > at }
      }
    }
  }
}

// Whether a success counts that has the line's time and maneuver.
pub spec fn has_counted(learner: Learner, line: Line) -> Bool {
  any skill in learner.skills {
    any success in skill.evidence.successes {
      time_on(line) == success.at and line.words.get(2) == success.maneuver
    }
  }
}

// Whether the steps, and the days since, give just the successes that count toward a maneuver.
pub spec fn is_explained_by(steps: [Step], learner: Learner, id: Size) -> Bool {
  maneuver = learner.curriculum.maneuvers[id]
  successes = learner.skills[id].evidence.successes
  today = learner.today else return steps.is_empty() and successes.is_empty()
  last = last_counted_by(steps, maneuver.name)
  successes == unexpired(left_by(steps, maneuver), maneuver, last, today)
    and (successes.is_empty() or learner.last_counted(id) == last)
}

// The successes that count toward a maneuver straight after the steps, going by nothing but their
// days and what they say they did.
pub spec fn left_by(steps: [Step], maneuver: Maneuver) -> [Attempt] {
  step = steps.last() else return []
  earlier = steps[..steps.size - 1]
  left = left_by(earlier, maneuver)
  if step.effect == :repeated { return left }
  had = unexpired(left, maneuver, last_counted_by(earlier, maneuver.name), day_of(step.attempt.at))
  left_after(had, maneuver.name, step.attempt, step.effect)
}

// The day of the last step that counted toward a maneuver, or none if that step earned it.
pub spec fn last_counted_by(steps: [Step], maneuver: Str) -> Day? {
  step = try steps.last()
  last_counted_after(
    last_counted_by(steps[..steps.size - 1], maneuver),
    maneuver,
    step.attempt,
    step.effect,
  )
}
