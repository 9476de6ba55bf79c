// Lemmas that help to prove the claims in src/lesson_log.stet.
part of lesson_log

proof fn fault_is_heeded(replayed: Replay, written: [Line], fault: Line) {
  require are_steps_for(replayed.steps, written),
    written.has(fault),
    fault.words.get(3) == "critical"
  claim has_heeded(replayed.learner, fault)

  if written.find(fault) is some(at) {
    attempt = replayed.steps[at].attempt
    prove has_recorded(replayed.learner, attempt)
  }
}

// The line's attempt is recorded with its help or its mistake, since no condition can stand for
// one, and no note on an unaided success tells of one.
proof fn only_plain_successes_count(replayed: Replay, written: [Line], line: Line) {
  require are_steps_for(replayed.steps, written), written.has(line), tells_of_help_or_mistake(line)
  claim not has_counted(replayed.learner, line)

  if written.find(line) is some(at) {
    attempt = replayed.steps[at].attempt
    prove has_recorded(replayed.learner, attempt)
    prove every condition in attempt.conditions { not curriculum.is_reserved(condition) }
    prove every word in line.words {
      if word is "prompted" | "assisted" | "failure" | "critical" {
        has_telling_run(word.lower_ascii())
      }
    } by {
      exact_word_is_a_run(word)
    }

    prove attempt.outcome != :success or attempt.help != :unaided
  }
}

proof fn exact_word_is_a_run(word: Str) {
  require word is "prompted" | "assisted" | "failure" | "critical"
  claim has_telling_run(word.lower_ascii())
}

proof fn success_is_written(replayed: Replay, written: [Line], skill: Skill, success: Attempt) {
  require are_steps_for(replayed.steps, written)
  require replayed.learner.skills.has(skill), skill.evidence.successes.has(success)
  claim any line in written { says(line, success) }

  prove replayed.learner.history.values().has(success)
  prove any step in replayed.steps { step.attempt == success }
}
