// Explains a replayed log to an instructor.
import printf
import unicode
import ./attempt { Attempt }
import ./curriculum { ManeuverId }
import ./day { Day, day_text, moment_text }
import ./learner { Learner }
import ./lesson_log { Replay, Step }
import ./skill { Cause, Effect, Skill, Stage }

// Says what the learner can do without help, and then where each maneuver stands and why.
pub fn standings(replay: Replay) -> Text {
  learner = replay.learner
  steps_by_maneuver = replay.steps.group_by(step => step.attempt.maneuver)
  independent = learner.independent_maneuvers()
  good_through = learner.good_through()
  notes = replay.latest_notes()
  summary = if independent.is_empty() { "nothing yet" } else { independent.join(", ") }

  var lines = List<Text>()
  if replay.on is some(date) { lines.push("As of {date}") }
  lines.push("Can do without help: {summary}")
  for id, maneuver in learner.curriculum.maneuvers {
    skill = learner.skills[id]
    steps = steps_by_maneuver.get(maneuver.name) else []
    lines.push("")
    lines.push("{maneuver.name}: {stage_name(skill.stage)}")
    reasons = if skill.stage.is_earned() {
      earned(learner, id, steps, good_through[id])
    } else {
      needs(learner, id)
    }

    for reason in reasons + left_out(skill, steps) { lines.push("  {reason}") }
    if notes.get(maneuver.name) is some(note) {
      lines.push("  Latest note ({moment_text(note.at)}): {note.text}")
    }
  }

  lines.map(line => printable(line) + "\n").join("")
}

table stage_name(stage: Stage) -> Str {
  :not_introduced => "not introduced"
  :introduced     => "introduced"
  :practicing     => "practicing"
  :independent    => "independent"
  :lapsed         => "lapsed"
  :on_hold        => "on hold"
}

table cause_name(cause: Cause) -> Str {
  :lack_of_practice => "lack of practice"
  :failures         => "failures"
}

fn earned(learner: Learner, id: ManeuverId, steps: [Step], good_through: Day?) -> List<Text> {
  skill = learner.skills[id]
  last = skill.evidence.successes.last() else panic("independence takes successes")
  var lines: List<Text> = [
    "Earned on {moment_text(last.at)}, with {skill.evidence.successes.size} successes",
  ]

  if skill.lapse is some(lapse) {
    lines.push("Lapsed on {day_text(lapse.day)}, through {cause_name(lapse.cause)}")
  }

  if waiting(learner, id) is some(line) { lines.push(line) }
  if skill.lapse is some(lapse) {
    lines.push("Refresher successes: {if lapse.refresher is none { 0 } else { 1 }} (needs 2)")
  }

  if good_through is some(day) { lines.push("Good through {day_text(day)}") }

  // These may have cost nothing, but an instructor would want to know of them.
  failures = count_since(steps, last.at, attempt => attempt.outcome == :failure)
  if failures > 0 { lines.push("Ordinary failures since then: {failures}") }

  helped = count_since(steps, last.at, is_success_with_help)
  if helped > 0 { lines.push("Successes with help since then: {helped}") }
  lines
}

// Counts the matching attempts that are later than `since`, leaving out ignored repeats.
fn count_since(steps: [Step], since: Moment, matches: fn(Attempt) -> Bool) -> Int {
  steps.count(
    step => step.effect != :repeated and step.attempt.at > since and matches(step.attempt)
  )
}

fn is_success_with_help(attempt: Attempt) -> Bool {
  attempt.outcome == :success and attempt.help != :unaided
}

fn needs(learner: Learner, id: ManeuverId) -> List<Text> {
  maneuvers = learner.curriculum.maneuvers
  skill = learner.skills[id]
  needed = maneuvers[id].successes_needed
  var lines = List<Text>()
  if skill.setback is some(fault) {
    lines.push("Set back by the critical fault in {fault.maneuver} on {moment_text(fault.at)}")
  }

  if waiting(learner, id) is some(line) { lines.push(line) }

  lines.push("Successes that count: {skill.evidence.successes.size} (needs {needed})")
  missing = skill.missing_conditions(maneuvers[id])
  if not missing.is_empty() { lines.push("Still to be seen in: {missing.join(", ")}") }
  lines
}

fn waiting(learner: Learner, id: ManeuverId) -> Text? {
  names = learner.waiting_for(id).map(other => learner.curriculum.maneuvers[other].name)
  if names.is_empty() { none } else { "Waiting for: {names.join(", ")}" }
}

// Accounts for the successes and entries that the instructor might have expected to count.
fn left_out(skill: Skill, steps: [Step]) -> List<Text> {
  once_counted = steps.count(step => step.effect is :counted | :earned)
  canceled = steps.count(step => step.effect is :canceled(_))

  // A critical fault's step doesn't say how many successes it took, and may be another maneuver's.
  // But by Replay's claim `is_explained_by`, a success only stops counting if a failure cancels it,
  // it expires, or a fault takes it. So faults took all that the other two don't account for. Any
  // new way to lose a success has to be subtracted here too.
  lost = once_counted - canceled - skill.expired - skill.evidence.successes.size
  reasons = [
    (steps.count(step => step.effect == :helped), "with help"),
    (steps.count(step => step.effect == :too_early), "ahead of a prerequisite"),
    (canceled, "canceled by a failure"),
    (lost, "lost to a critical fault"),
    (skill.expired, "expired"),
  ]
    .filter(((count, _)) => count > 0)
    .map(((count, reason)) => "{count} {reason}")

  var lines = List<Text>()
  if not reasons.is_empty() {
    lines.push("Successes that don't count: {reasons.join(", ")}")
  }

  repeats = steps.filter(step => step.effect == :repeated).map(step => "line {step.line}")
  if not repeats.is_empty() {
    lines.push("Ignored as already entered: {repeats.join(", ")}")
  }

  lines
}

// Lists the attempts, what each one did, and their notes.
pub fn history(replay: Replay) -> Text {
  rows = replay.steps.map(step => {
    attempt = step.attempt
    help = if is_helped_once_earned(step) { " (help was given)" } else { "" }
    row: List<Text> = [
      "line {step.line}",
      moment_text(attempt.at),
      attempt.maneuver,
      attempt.outcome.name,
      effect_text(step.effect) + help,
    ]
    row
  })

  // As a column, every note would be pushed past the longest list of maneuvers that were set back.
  var text = ""
  for at, row in unicode.format_table(rows, []).lines() {
    text.add(row)
    if replay.steps[at].note is some(note) { text.add("  {printable(note)}") }
    text.add("\n")
  }

  text
}

// Before a maneuver is earned, a success with help has the effect `:helped`, and a repeat isn't
// recorded. Any other effect means that the maneuver was earned then, and doesn't tell of the help.
fn is_helped_once_earned(step: Step) -> Bool {
  is_success_with_help(step.attempt) and step.effect is not :helped | :repeated
}

fn effect_text(effect: Effect) -> Text {
  match effect {
    :counted => "counts"
    :earned => "counts, and earns independence"
    :helped => "doesn't count: help was given"
    :too_early => "doesn't count: a prerequisite isn't independent"
    :canceled(at) => "cancels the success on {moment_text(at)}"
    :nothing_to_cancel => "no success to cancel"
    :still_independent => "still independent"
    :still_on_hold => "still on hold"
    :lapsed => "one failure too many: lapses"
    :still_lapsed => "still lapsed"
    :refreshing => "counts toward refreshing it"
    :refresher_canceled(at) => "cancels the refresher success on {moment_text(at)}"
    :restored => "counts toward refreshing it, and restores it"
    :demoted(others) if others.is_empty() => "starts over"
    :demoted(others) => "starts over, and sets back {others.join(", ")}"
    :repeated => "ignored: already entered"
  }
}

// Names and notes come from a file, and mustn't be able to control the terminal. A tab can't, and a
// note may have one.
fn printable(text: Str) -> Text {
  text.split('\t').map(part => printf.replace_control_chars(part)).join("\t")
}
