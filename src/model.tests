// Compares the library with a slow model of the rules, on random schools and lessons. The model
// keeps no running totals: it reads a maneuver's standing off the list of observations.
import random
import ./attempt { Attempt, Help, Outcome }
import ./curriculum { Curriculum }
import ./learner { Learner, Refusal }
import ./skill { Effect, Stage }

pub const conditions: List<Text> = ["dark", "traffic"]

pub data Rule { name: Text, successes: Int, builds_on: List<Text>, seen_in: List<Text> }
pub data Standing { stage: Stage, successes: List<Attempt>, setback: Attempt? }

// An observation, and where each maneuver stood just before it.
pub data Seen { attempt: Attempt, before: Map<Text, Standing> }

pub data Model { rules: List<Rule>, introduced: List<Text> = [], log: List<Seen> = [] }

pub type Entry = introduction(Text) | attempt(Attempt)

pub fn Model.rule(self, name: Str) -> Rule {
  @rules.first_where(rule => rule.name == name) else panic("the maneuver is defined")
}

fn Model.depends_on(self, name: Str, root: Str) -> Bool {
  name == root or @rule(name).builds_on.any(other => @depends_on(other, root))
}

// Whether the observation is a critical fault in this maneuver or beneath it.
pub fn Model.is_hit(self, name: Str, seen: Seen) -> Bool {
  seen.attempt.outcome == :critical and @depends_on(name, seen.attempt.maneuver)
}

pub fn Seen.is_ready(self, rule: Rule) -> Bool {
  rule.builds_on.all(other => @before[other].stage == :independent)
}

pub fn Model.standing(self, name: Str) -> Standing {
  rule = @rule(name)
  fault = @log.find_last_where(seen => @is_hit(name, seen))

  var counted = List<Attempt>()
  for seen in @log[(fault else -1) + 1..] {
    if seen.attempt.maneuver != name { continue }
    if seen.attempt.outcome == :failure {
      _ = counted.pop()
    } else if seen.attempt.help == :unaided and seen.is_ready(rule) {
      counted.push(seen.attempt)
    }

    covered = counted.flat_map(success => success.conditions)
    if counted.size >= rule.successes and rule.seen_in.all(condition => covered.has(condition)) {
      return Standing { stage: :independent, successes: counted, setback: none }
    }
  }

  stage: Stage = match @log.last_where(seen => seen.attempt.maneuver == name)?.attempt.outcome {
    none => if @introduced.has(name) { :introduced } else { :not_introduced }
    some(:critical) => :introduced
    some(_) => :practicing
  }

  setback = @log.last_where(seen => {
    @is_hit(name, seen) and (seen.attempt.maneuver == name or seen.before[name].successes.size > 0)
  })?.attempt

  Standing { stage, successes: counted, setback }
}

// The same attempt, with its conditions listed in one fixed way.
fn tidied(attempt: Attempt) -> Attempt {
  Attempt { ..attempt, conditions: conditions.filter(name => attempt.conditions.has(name)) }
}

pub fn Model.record(edit self, attempt: Attempt) -> Effect fails Refusal {
  name = attempt.maneuver
  twin = @log.first_where(seen => seen.attempt.at == attempt.at and seen.attempt.maneuver == name)
  if twin is some(earlier) {
    if tidied(earlier.attempt) == tidied(attempt) { return :repeated }
    fail :contradicts_earlier_entry
  }

  if @log.any(seen => seen.attempt.at > attempt.at) { fail :out_of_order }

  seen = Seen { attempt, before: Map.of(@rules, rule => (rule.name, @standing(rule.name))) }
  @log.push(seen)
  was = seen.before[name]
  match attempt.outcome {
    :critical => :demoted(@rules.map(rule => rule.name).filter(other => {
      other != name and @is_hit(other, seen) and seen.before[other].successes.size > 0
    }))
    _ if was.stage == :independent => :still_independent
    :failure => if was.successes.last() is some(last) {
      :canceled(last.at)
    } else {
      :nothing_to_cancel
    }
    :success if attempt.help != :unaided => :helped
    :success if not seen.is_ready(@rule(name)) => :too_early
    :success => if @standing(name).stage == :independent { :earned } else { :counted }
  }
}

pub fn random_rules(edit rng: random.Rng) -> List<Rule> {
  var rules = List<Rule>()
  for number in 0..1 + rng.below(5) {
    builds_on = rules.map(rule => rule.name).filter(_ => rng.below(5) < 2)
    seen_in = conditions.filter(_ => rng.below(3) == 0)
    rules.push(Rule { name: "m{number}", successes: 2 + rng.below(2), builds_on, seen_in })
  }

  rules
}

// Mostly unaided successes, so that chains of maneuvers become independent between the faults.
fn random_attempt(edit rng: random.Rng, rules: [Rule], at: Moment) -> Attempt {
  outcome: Outcome = match rng.below(30) {
    0 => :critical
    1..=4 => :failure
    else => :success
  }

  help: Help = match rng.below(10) {
    0 => :prompted
    1 => :assisted
    else => :unaided
  }

  maneuver = rules[rng.below(rules.size)].name
  Attempt { at, maneuver, outcome, help, conditions: conditions.filter(_ => rng.below(2) == 0) }
}

// Mostly a new attempt, but also an introduction, a late attempt, or an earlier one entered again.
pub fn Model.random_entry(self, edit rng: random.Rng, now: Moment) -> Entry {
  earlier = rng.choice(@log)?.attempt else random_attempt(edit rng, @rules, now)
  match rng.below(20) {
    0 => :attempt(earlier)
    1 => :attempt(Attempt {
      ..earlier,
      conditions: earlier.conditions.reversed() + earlier.conditions,
    })
    2 => :attempt(Attempt { ..earlier, conditions: conditions.filter(_ => rng.below(2) == 0) })
    3 | 4 => :attempt(random_attempt(edit rng, @rules, now - 1m * rng.below(5)))
    5 | 6 => :introduction(@rules[rng.below(@rules.size)].name)
    7..=11 => {
      // Like an instructor, work on the first maneuver that's still to be earned.
      next = @rules.find_where(rule => @standing(rule.name).stage != :independent) else 0
      :attempt(random_attempt(edit rng, @rules[next..next + 1], now))
    }
    else => :attempt(random_attempt(edit rng, @rules, now))
  }
}

// Gives the attempt to both, and expects the same effect or the same refusal.
fn record_in_both(edit model: Model, edit real: Learner, attempt: Attempt) {
  effect = model.record(attempt) catch expected {
    _ = real.record(attempt) catch Refusal(refusal) {
      expect refusal == expected
      return
    }

    panic("the library took an attempt that the model refused")
  }

  expect real.record(attempt) == effect
}

// Returns the most maneuvers that one fault took independence from.
fn compare_with_model(seed: u64) -> Int {
  var rng = random.new(seed), school = Curriculum.new(["dark", "traffic"])
  var model = Model { rules: random_rules(edit rng) }
  for rule in model.rules {
    school.add(rule.name, rule.successes, rule.builds_on, rule.seen_in)
  }

  var real = Learner.new(school), now = Moment.epoch(), worst_loss = 0
  for _ in 0..140 {
    now = now + 1m * rng.below(3)  // Some attempts tie.
    were_independent = real.independent_maneuvers().size
    match model.random_entry(edit rng, now) {
      :introduction(name) => {
        model.introduced.push(name)
        real.introduce(name)
      }
      :attempt(attempt) => record_in_both(edit model, edit real, attempt)
    }

    for rule in model.rules {
      skill = real.skill(rule.name)
      expect Standing {
        stage: skill.stage,
        successes: skill.evidence.successes,
        setback: skill.setback,
      } == model.standing(rule.name)
    }

    worst_loss = max(worst_loss, were_independent - real.independent_maneuvers().size)
  }

  worst_loss
}

test "the library agrees with the model after every entry" (seed: u64) {
  _ = compare_with_model(seed)
}

test "the random lessons get far enough for a fault to demote several maneuvers" {
  var losses = List<Int>()
  for seed in 0..50 { losses.push(compare_with_model(u64(seed))) }
  expect losses.count(loss => loss >= 3) >= 5
}
