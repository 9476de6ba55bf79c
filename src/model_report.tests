// What the command should print, worked out from the model and not from the steps' effects.
import time
import ./attempt { Attempt }
import ./model { Model, Rule, Seen }
import ./skill { Effect }

// An attempt's line in the log, and what the model says that it did.
pub data Logged { line: Int, attempt: Attempt, note: Text?, effect: Effect }

pub fn short_time(moment: Moment) -> Text {
  full = "{moment}"  // As in 2027-01-04T09:30:00Z.
  "{full[..10]} {if full[17..19] == "00" { full[11..16] } else { full[11..19] }}"
}

pub fn date_text(day: Int) -> Text { "{time.Date.from_day_number(day)}" }

// `order` has the maneuvers' names, in the order that the report should list them.
pub fn expected_standings(model: Model, order: [Text], logged: [Logged]) -> Text {
  earned = order.filter(name => model.standing(name).stage == :independent)
  var text =
    "Can do without help: {if earned.is_empty() { "nothing yet" } else { earned.join(", ") }}\n"
  for name in order {
    text.add("\n{name}: {model.standing(name).stage.name.replace("_", " ")}\n")
    for line in progress(model, model.rule(name)) + not_counted(model, model.rule(name)) {
      text.add("  {line}\n")
    }

    repeats = logged.filter(entry => entry.attempt.maneuver == name and entry.effect == :repeated)
    if not repeats.is_empty() {
      text.add(
        "  Ignored as already entered: {repeats.map(entry => "line {entry.line}").join(", ")}\n"
      )
    }

    for entry in reverse logged {
      if entry.attempt.maneuver == name and entry.effect != :repeated and entry.note is some(note) {
        text.add("  Latest note ({short_time(entry.attempt.at)}): {note}\n")
        break
      }
    }
  }

  text
}

fn needed_help(attempt: Attempt) -> Bool {
  attempt.outcome == :success and attempt.help is :prompted | :assisted
}

fn progress(model: Model, rule: Rule) -> List<Text> {
  standing = model.standing(rule.name)
  count = standing.successes.size
  var lines = List<Text>()
  waiting = rule.builds_on.filter(other => model.standing(other).stage != :independent)
  if standing.is_earned() {
    earned_at = standing.successes[count - 1].at
    lines.push("Earned on {short_time(earned_at)}, with {count} successes")
    if standing.lapse is some(lapse) {
      lines.push("Lapsed on {date_text(lapse.day)}, through {lapse.cause.name.replace("_", " ")}")
    }

    if not waiting.is_empty() { lines.push("Waiting for: {waiting.join(", ")}") }
    if standing.stage == :lapsed {
      lines.push(
        "Refresher successes: {if standing.lapse?.refresher is none { 0 } else { 1 }} (needs 2)"
      )
    }

    if model.good_through(rule.name) is some(day) { lines.push("Good through {date_text(day)}") }
    failures = model.log.count(seen => {
      seen.attempt.maneuver == rule.name
        and seen.attempt.outcome == :failure
        and seen.attempt.at > earned_at
    })

    if failures > 0 { lines.push("Ordinary failures since then: {failures}") }

    var helped = 0
    for seen in reverse model.log {
      if not seen.before[rule.name].is_earned() { break }
      if seen.attempt.maneuver == rule.name and needed_help(seen.attempt) { helped += 1 }
    }

    if helped > 0 { lines.push("Successes with help since then: {helped}") }
    return lines
  }

  if standing.setback is some(fault) {
    lines.push("Set back by the critical fault in {fault.maneuver} on {short_time(fault.at)}")
  }

  if not waiting.is_empty() { lines.push("Waiting for: {waiting.join(", ")}") }
  lines.push("Successes that count: {count} (needs {rule.successes})")
  covered = standing.successes.flat_map(success => success.conditions)
  missing = rule.seen_in.filter(condition => not covered.has(condition))
  if not missing.is_empty() { lines.push("Still to be seen in: {missing.join(", ")}") }
  lines
}

fn not_counted(model: Model, rule: Rule) -> List<Text> {
  name = rule.name
  var helped = 0, early = 0, canceled = 0, lost = 0, expired = 0

  // What's gone between one observation and the next has expired.
  var left = 0
  for seen in model.log {
    was = seen.before[name]
    expired += left - was.successes.size
    left = was.successes.size
    if model.is_hit(name, seen) { lost += replace(edit left, 0) }
    if seen.attempt.maneuver != name or was.is_earned() { continue }
    match seen.attempt.outcome {
      :success if seen.attempt.help != :unaided => helped += 1
      :success if not seen.is_ready(rule) => early += 1
      :success => left += 1
      :failure if not was.successes.is_empty() => {
        canceled += 1
        left -= 1
      }
      else => {}
    }
  }

  expired += left - model.standing(name).successes.size

  var reasons = List<Text>()
  if helped > 0 { reasons.push("{helped} with help") }
  if early > 0 { reasons.push("{early} ahead of a prerequisite") }
  if canceled > 0 { reasons.push("{canceled} canceled by a failure") }
  if lost > 0 { reasons.push("{lost} lost to a critical fault") }
  if expired > 0 { reasons.push("{expired} expired") }
  if reasons.is_empty() { [] } else { ["Successes that don't count: {reasons.join(", ")}"] }
}

// One row of the history, with single spaces between its words.
pub fn expected_row(entry: Logged, order: [Text]) -> Text {
  var did: Text = match entry.effect {
    :counted => "counts"
    :earned => "counts, and earns independence"
    :helped => "doesn't count: help was given"
    :too_early => "doesn't count: a prerequisite isn't independent"
    :canceled(at) => "cancels the success on {short_time(at)}"
    :nothing_to_cancel => "no success to cancel"
    :still_independent => "still independent"
    :still_on_hold => "still on hold"
    :lapsed => "one failure too many: lapses"
    :still_lapsed => "still lapsed"
    :refreshing => "counts toward refreshing it"
    :refresher_canceled(at) => "cancels the refresher success on {short_time(at)}"
    :restored => "counts toward refreshing it, and restores it"
    :demoted([]) => "starts over"
    :demoted(others) =>
      "starts over, and sets back {order.filter(name => others.has(name)).join(", ")}"
    :repeated => "ignored: already entered"
  }

  // Whatever its effect, a success that's recorded with help has to say so.
  attempt = entry.attempt
  if needed_help(attempt) and entry.effect != :repeated and not did.contains("help was given") {
    did.add(" (help was given)")
  }

  row = "line {entry.line} {short_time(attempt.at)} {attempt.maneuver} {attempt.outcome.name} {did}"
  if entry.note is some(note) { "{row} {note.words().list().join(" ")}" } else { row }
}
