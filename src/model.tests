// Compares the library with a slow model of the rules, on random schools and lessons. The model
// keeps no running totals: it reads a maneuver's standing off the list of observations.
import random
import time
import ./attempt { Attempt, Help, Outcome }
import ./curriculum { Curriculum }
import ./learner { Learner, Refusal }
import ./skill { Effect, Lapse, Stage }

pub const conditions: List<Text> = ["dark", "traffic"]

const max_lapse_days = 6

pub data Rule {
  name: Text,
  successes: Int,
  builds_on: List<Text>,
  seen_in: List<Text>,
  lapse_days: Int? = none,
  lapse_failures: Int? = none,
}

pub data Standing {
  stage: Stage,
  successes: List<Attempt>,
  setback: Attempt?,
  lapse: Lapse? = none,
}

// An observation, and where each maneuver stood just before it.
pub data Seen { attempt: Attempt, before: Map<Text, Standing> }

pub data Model {
  rules: List<Rule>,
  introduced: List<Text> = [],
  log: List<Seen> = [],
  today: Int = 0,
}

pub type Entry = introduction(Text) | attempt(Attempt)

pub fn Model.rule(self, name: Str) -> Rule {
  @rules.first_where(rule => rule.name == name) else panic("the maneuver is defined")
}

fn Model.depends_on(self, name: Str, root: Str) -> Bool {
  name == root or @rule(name).builds_on.any(other => @depends_on(other, root))
}

// Whether the observation is a critical fault in this maneuver or beneath it.
pub fn Model.is_hit(self, name: Str, seen: Seen) -> Bool {
  seen.attempt.outcome == :critical and @depends_on(name, seen.attempt.maneuver)
}

pub fn Seen.is_ready(self, rule: Rule) -> Bool {
  rule.builds_on.all(other => @before[other].stage == :independent)
}

pub fn Standing.is_earned(self) -> Bool { @stage is :independent | :lapsed | :on_hold }

pub fn day_number(moment: Moment) -> Int { time.date(moment).day_number() }

fn Model.is_clean(self, seen: Seen) -> Bool {
  seen.attempt.outcome == :success
    and seen.attempt.help == :unaided
    and seen.is_ready(@rule(seen.attempt.maneuver))
}

// Whether, on `day`, the maneuver's own last clean success in `past` is too old for the successes
// toward earning or restoring it to count.
fn Model.has_expired(self, rule: Rule, past: [Seen], day: Int) -> Bool {
  limit = rule.lapse_days else return false
  last = past.last_where(seen => seen.attempt.maneuver == rule.name and @is_clean(seen))
    else return false
  day >= day_number(last.attempt.at) + limit + 1
}

// The lapse that the observations `past` lead to by `day`, if nothing else comes first.
fn Model.lack_of_practice(self, rule: Rule, past: [Seen], day: Int) -> Lapse? {
  limit = try rule.lapse_days
  last = past.last_where(seen => @depends_on(seen.attempt.maneuver, rule.name) and @is_clean(seen))
    else panic("a clean success earned it")
  due = day_number(last.attempt.at) + limit + 1
  if day >= due { Lapse { day: due, cause: :lack_of_practice } } else { none }
}

// The lapse that the last of the observations `past` brings about, if it's the Nth failure.
fn Model.nth_failure(self, rule: Rule, past: [Seen]) -> Lapse? {
  limit = try rule.lapse_failures
  clean = past.find_last_where(seen => seen.attempt.maneuver == rule.name and @is_clean(seen))
    else panic("a clean success earned it")
  failures = past[clean..].count(
    seen => seen.attempt.maneuver == rule.name and seen.attempt.outcome == :failure
  )
  day = day_number(past[past.size - 1].attempt.at)
  if failures == limit { Lapse { day, cause: :failures } } else { none }
}

// The lapse, on `day`, of a maneuver that the observation at `earned` made independent.
fn Model.lapse(self, rule: Rule, earned: Int, day: Int) -> Lapse? {
  var lapse: Lapse? = none
  for at, seen in @log {
    if at <= earned { continue }
    lapse = lapse else @lack_of_practice(rule, @log[..at], day_number(seen.attempt.at))
    if seen.attempt.maneuver != rule.name { continue }
    if lapse is some(held) and @has_expired(rule, @log[..at], day_number(seen.attempt.at)) {
      lapse = Lapse { ..held, refresher: none }
    }

    lapse = match lapse {
      none => @nth_failure(rule, @log[..at + 1])
      some(held) if seen.attempt.outcome == :failure => Lapse { ..held, refresher: none }
      some(held) if not @is_clean(seen) => held
      some(held) if held.refresher is none => Lapse { ..held, refresher: seen.attempt.at }
      some(_) => none
    }
  }

  if lapse is some(held) and @has_expired(rule, @log, day) {
    return Lapse { ..held, refresher: none }
  }

  lapse else @lack_of_practice(rule, @log, day)
}

// Tries one day after another.
pub fn Model.good_through(self, name: Str) -> Int? {
  if @standing(name).stage != :independent { return none }
  for day in @today..=@today + max_lapse_days {
    if @standing_on(name, day + 1).stage != :independent { return day }
  }

  none
}

pub fn Model.standing(self, name: Str) -> Standing { @standing_on(name, @today) }

fn Model.standing_on(self, name: Str, day: Int) -> Standing {
  own = @own_standing(name, day)
  is_held = own.stage == :independent and @rules.any(other => {
    other.name != name
      and (other.lapse_days else other.lapse_failures) is not none
      and @depends_on(name, other.name)
      and @own_standing(other.name, day).stage == :lapsed
  })

  if is_held { Standing { ..own, stage: :on_hold } } else { own }
}

// Where a maneuver would stand if nothing beneath it were lapsed on that day.
fn Model.own_standing(self, name: Str, day: Int) -> Standing {
  rule = @rule(name)
  fault = @log.find_last_where(seen => @is_hit(name, seen))

  var counted = List<Attempt>()
  for at in (fault else -1) + 1..@log.size {
    seen = @log[at]
    if seen.attempt.maneuver != name { continue }
    if @has_expired(rule, @log[..at], day_number(seen.attempt.at)) { counted.clear() }
    if seen.attempt.outcome == :failure {
      _ = counted.pop()
    } else if seen.attempt.help == :unaided and seen.is_ready(rule) {
      counted.push(seen.attempt)
    }

    covered = counted.flat_map(success => success.conditions)
    if counted.size >= rule.successes and rule.seen_in.all(condition => covered.has(condition)) {
      lapse = @lapse(rule, at, day)
      stage: Stage = if lapse is none { :independent } else { :lapsed }
      return Standing { stage, successes: counted, setback: none, lapse }
    }
  }

  if @has_expired(rule, @log, day) { counted.clear() }
  stage: Stage = match @log.last_where(seen => seen.attempt.maneuver == name)?.attempt.outcome {
    none => if @introduced.has(name) { :introduced } else { :not_introduced }
    some(:critical) => :introduced
    some(_) => :practicing
  }

  setback = @log.last_where(seen => {
    @is_hit(name, seen) and (seen.attempt.maneuver == name or seen.before[name].successes.size > 0)
  })?.attempt

  Standing { stage, successes: counted, setback }
}

// The same attempt, with its conditions listed in one fixed way.
fn tidied(attempt: Attempt) -> Attempt {
  Attempt { ..attempt, conditions: conditions.filter(name => attempt.conditions.has(name)) }
}

pub fn Model.record(edit self, attempt: Attempt) -> Effect fails Refusal {
  name = attempt.maneuver
  twin = @log.first_where(seen => seen.attempt.at == attempt.at and seen.attempt.maneuver == name)
  if twin is some(earlier) {
    if tidied(earlier.attempt) == tidied(attempt) { return :repeated }
    fail :contradicts_earlier_entry
  }

  if @log.any(seen => seen.attempt.at > attempt.at) { fail :out_of_order }

  @today = day_number(attempt.at)
  seen = Seen { attempt, before: Map.of(@rules, rule => (rule.name, @standing(rule.name))) }
  @log.push(seen)
  was = seen.before[name]
  match attempt.outcome {
    :critical => :demoted(@rules.map(rule => rule.name).filter(other => {
      other != name and @is_hit(other, seen) and seen.before[other].successes.size > 0
    }))
    _ if was.is_earned() => change(was, @standing(name))
    :failure => if was.successes.last() is some(last) {
      :canceled(last.at)
    } else {
      :nothing_to_cancel
    }
    :success if attempt.help != :unaided => :helped
    :success if not seen.is_ready(@rule(name)) => :too_early
    :success => if @standing(name).stage == :independent { :earned } else { :counted }
  }
}

// What an attempt did to an earned maneuver, going by its standings before and after.
fn change(was: Standing, now: Standing) -> Effect {
  match (was.lapse, now.lapse) {
    (none, none) => if was.stage == :on_hold { :still_on_hold } else { :still_independent }
    (none, some(_)) => :lapsed
    (some(_), none) => :restored
    (some(before), some(after)) if before == after => :still_lapsed
    (some(before), some(_)) => if before.refresher is some(at) {
      :refresher_canceled(at)
    } else {
      :refreshing
    }
  }
}

pub fn random_rules(edit rng: random.Rng, has_limits: Bool) -> List<Rule> {
  var rules = List<Rule>()
  for number in 0..1 + rng.below(5) {
    builds_on = rules.map(rule => rule.name).filter(_ => rng.below(5) < 2)
    seen_in = conditions.filter(_ => rng.below(3) == 0)
    rules.push(Rule { name: "m{number}", successes: 2 + rng.below(2), builds_on, seen_in })
  }

  for edit rule in rules {
    if has_limits and rng.below(2) == 0 { rule.lapse_days = 1 + rng.below(max_lapse_days) }
    if has_limits and rng.below(2) == 0 { rule.lapse_failures = 1 + rng.below(3) }
  }

  rules
}

// Now and then, some days pass between two attempts. Half of those gaps end at midnight.
pub fn after_a_break(edit rng: random.Rng, now: Moment) -> Moment {
  if rng.below(10) > 0 { return now }
  later = now + 24h * (1 + rng.below(4))
  if rng.below(2) == 0 { later.round_down(24h) } else { later }
}

// Mostly unaided successes, so that chains of maneuvers become independent between the faults.
fn random_attempt(edit rng: random.Rng, rules: [Rule], at: Moment) -> Attempt {
  outcome: Outcome = match rng.below(30) {
    0 => :critical
    1..=4 => :failure
    else => :success
  }

  help: Help = match rng.below(10) {
    0 => :prompted
    1 => :assisted
    else => :unaided
  }

  maneuver = rules[rng.below(rules.size)].name
  Attempt { at, maneuver, outcome, help, conditions: conditions.filter(_ => rng.below(2) == 0) }
}

// Mostly a new attempt, but also an introduction, a late attempt, or an earlier one entered again.
pub fn Model.random_entry(self, edit rng: random.Rng, now: Moment) -> Entry {
  earlier = rng.choice(@log)?.attempt else random_attempt(edit rng, @rules, now)
  match rng.below(20) {
    0 => :attempt(earlier)
    1 => :attempt(Attempt {
      ..earlier,
      conditions: earlier.conditions.reversed() + earlier.conditions,
    })
    2 => :attempt(Attempt { ..earlier, conditions: conditions.filter(_ => rng.below(2) == 0) })
    3 | 4 => :attempt(random_attempt(edit rng, @rules, now - 1m * rng.below(5)))
    5 | 6 => :introduction(@rules[rng.below(@rules.size)].name)
    7..=11 => {
      // Like an instructor, work on the first maneuver that's still to be earned.
      next = @rules.find_where(rule => @standing(rule.name).stage != :independent) else 0
      :attempt(random_attempt(edit rng, @rules[next..next + 1], now))
    }
    else => :attempt(random_attempt(edit rng, @rules, now))
  }
}

// Gives the attempt to both, and expects the same effect or the same refusal.
fn record_in_both(edit model: Model, edit real: Learner, attempt: Attempt) -> Effect? {
  effect = model.record(attempt) catch expected {
    _ = real.record(attempt) catch Refusal(refusal) {
      expect refusal == expected
      return none
    }

    panic("the library took an attempt that the model refused")
  }

  expect real.record(attempt) == effect
  effect
}

fn expect_same_standings(model: Model, real: Learner) {
  for rule in model.rules {
    skill = real.skill(rule.name)
    expect Standing {
      stage: skill.stage,
      successes: skill.evidence.successes,
      setback: skill.setback,
      lapse: skill.lapse,
    } == model.standing(rule.name)
  }
}

// How far some random lessons got.
data Reach {
  worst_loss: Int = 0,  // The most maneuvers that one attempt took independence from.
  effects: List<Effect> = [],
  expired: Int = 0,
  expired_refreshers: Int = 0,
}

fn refreshers(learner: Learner) -> Int {
  learner.skills.count(skill => skill.lapse?.refresher is not none)
}

fn compare_with_model(seed: u64, has_limits: Bool = false) -> Reach {
  var rng = random.new(seed), school = Curriculum.new(["dark", "traffic"])
  var model = Model { rules: random_rules(edit rng, has_limits) }
  for rule in model.rules {
    school.add(
      rule.name, rule.successes, rule.builds_on, rule.seen_in, rule.lapse_days, rule.lapse_failures,
    )
  }

  var real = Learner.new(school), now = Moment.epoch(), reach = Reach {}
  for _ in 0..140 {
    now = now + 1m * rng.below(3)  // Some attempts tie.
    if has_limits { now = after_a_break(edit rng, now) }
    were_independent = real.independent_maneuvers().size
    reach.expired_refreshers += refreshers(real) - refreshers(real.as_of(day_number(now)))
    match model.random_entry(edit rng, now) {
      :introduction(name) => {
        model.introduced.push(name)
        real.introduce(name)
      }
      :attempt(attempt) => if record_in_both(edit model, edit real, attempt) is some(effect) {
        reach.effects.push(effect)
      }
    }

    expect_same_standings(model, real)
    reach.worst_loss = max(reach.worst_loss, were_independent - real.independent_maneuvers().size)
  }

  reach.expired = real.skills.sum(skill => skill.expired)
  expect real.good_through() == model.rules.map(rule => model.good_through(rule.name))
  for _ in 0..=max_lapse_days {
    model.today += 1
    expect_same_standings(model, real.as_of(model.today))
  }

  reach
}

test "the library agrees with the model after every entry" (seed: u64) {
  _ = compare_with_model(seed)
}

test "the random lessons get far enough for a fault to demote several maneuvers" {
  var losses = List<Int>()
  for seed in 0..50 { losses.push(compare_with_model(u64(seed)).worst_loss) }
  expect losses.count(loss => loss >= 3) >= 5
}

test "the library agrees with the model in a school with limits" (seed: u64) {
  _ = compare_with_model(seed, has_limits: true)
}

test "the random lessons get far enough to lapse, hold and restore maneuvers, and expire successes" {
  var reaches = List<Reach>()
  for seed in 0..30 {
    reaches.push(compare_with_model(u64(seed), has_limits: true))
  }

  expect reaches.sum(reach => reach.expired) >= 10
  expect reaches.sum(reach => reach.expired_refreshers) >= 10

  effects = reaches.flat_map(reach => reach.effects)
  for kind in [Effect.lapsed, :still_lapsed, :still_on_hold, :refreshing, :restored] {
    expect effects.count(effect => effect == kind) >= 10
  }

  expect effects.count(effect => effect is :refresher_canceled(_)) >= 10
}
