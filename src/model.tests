// Compares the library with a slow model of the rules, on random schools and lessons. The model
// keeps no state: it reads a maneuver's standing off the list of observations.
import random
import ./attempt { Attempt, Help, Outcome }
import ./curriculum { Curriculum }
import ./learner { Learner }
import ./skill { Stage }

const conditions: List<Text> = ["dark", "traffic"]

data Rule { name: Text, successes: Int, builds_on: List<Text>, seen_in: List<Text> }
data Standing { stage: Stage, successes: List<Moment> }

// An observation, and the maneuvers that were independent just before it.
data Seen { attempt: Attempt, independent: List<Text> }

fn depends_on(rules: [Rule], name: Str, root: Str) -> Bool {
  rule = rules.first_where(rule => rule.name == name) else panic("a prerequisite is defined")
  name == root or rule.builds_on.any(other => depends_on(rules, other, root))
}

fn standing(rules: [Rule], rule: Rule, log: [Seen]) -> Standing {
  fault = log.find_last_where(seen => {
    seen.attempt.outcome == :critical and depends_on(rules, rule.name, seen.attempt.maneuver)
  })

  var counted = List<Attempt>()
  for seen in log[(fault else -1) + 1..] {
    if seen.attempt.maneuver != rule.name { continue }
    if seen.attempt.outcome == :failure {
      _ = counted.pop()
    } else if seen.attempt.help == :unaided and rule.builds_on.all(p => seen.independent.has(p)) {
      counted.push(seen.attempt)
    }

    covered = counted.flat_map(success => success.conditions)
    if counted.size >= rule.successes and rule.seen_in.all(condition => covered.has(condition)) {
      return Standing { stage: :independent, successes: counted.map(success => success.at) }
    }
  }

  stage: Stage = match log.last_where(seen => seen.attempt.maneuver == rule.name)?.attempt.outcome {
    none => :not_introduced
    some(:critical) => :introduced
    some(_) => :practicing
  }

  Standing { stage, successes: counted.map(success => success.at) }
}

fn random_rules(edit rng: random.Rng) -> List<Rule> {
  var rules = List<Rule>()
  for number in 0..1 + rng.below(5) {
    builds_on = rules.map(rule => rule.name).filter(_ => rng.below(5) < 2)
    seen_in = conditions.filter(_ => rng.below(3) == 0)
    rules.push(Rule { name: "m{number}", successes: 2 + rng.below(2), builds_on, seen_in })
  }

  rules
}

// Mostly unaided successes, so that chains of maneuvers become independent between the faults.
fn random_attempt(edit rng: random.Rng, rules: [Rule], at: Moment) -> Attempt {
  outcome: Outcome = match rng.below(30) {
    0 => :critical
    1..=4 => :failure
    else => :success
  }

  help: Help = match rng.below(10) {
    0 => :prompted
    1 => :assisted
    else => :unaided
  }

  maneuver = rules[rng.below(rules.size)].name
  Attempt { at, maneuver, outcome, help, conditions: conditions.filter(_ => rng.below(2) == 0) }
}

// Returns the most maneuvers that one fault took independence from.
fn compare_with_model(seed: u64) -> Int {
  var rng = random.new(seed), school = Curriculum.new(["dark", "traffic"])
  rules = random_rules(edit rng)
  for rule in rules {
    school.add(rule.name, rule.successes, rule.builds_on, rule.seen_in)
  }

  var real = Learner.new(school), log = List<Seen>(), independent = List<Text>()
  var now = Moment.epoch(), worst_loss = 0
  for _ in 0..120 {
    now = now + 1m * rng.below(3)  // Some attempts tie.
    attempt = match rng.below(10) {
      0 if log.size > 0 => log[rng.below(log.size)].attempt
      1 => random_attempt(edit rng, rules, now - 1m * rng.below(5))
      else => random_attempt(edit rng, rules, now)
    }

    twin = log.first_where(seen => {
      seen.attempt.at == attempt.at and seen.attempt.maneuver == attempt.maneuver
    })?.attempt

    if twin == attempt {
      expect real.record(attempt) == :repeated
    } else if twin is not none {
      expect real.record(attempt) fails learner.Refusal.contradicts_earlier_entry
    } else if log.any(seen => seen.attempt.at > attempt.at) {
      expect real.record(attempt) fails learner.Refusal.out_of_order
    } else {
      expect real.record(attempt) != :repeated
      log.push(Seen { attempt, independent })
    }

    were_independent = independent.size
    independent.clear()
    for rule in rules {
      skill = real.skill(rule.name)
      expected = standing(rules, rule, log)
      expect Standing { stage: skill.stage, successes: skill.evidence.successes.map(s => s.at) }
        == expected
      if expected.stage == :independent { independent.push(rule.name) }
    }

    worst_loss = max(worst_loss, were_independent - independent.size)
  }

  worst_loss
}

test "the library agrees with the model after every attempt" (seed: u64) {
  _ = compare_with_model(seed)
}

test "the random lessons get far enough for a fault to demote several maneuvers" {
  var losses = List<Int>()
  for seed in 0..50 { losses.push(compare_with_model(u64(seed))) }
  expect losses.count(loss => loss >= 3) >= 5
}
