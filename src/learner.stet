// One learner's progress through a curriculum. This is the library's main module.
import ./attempt { Attempt }
import ./curriculum { Curriculum, Maneuver, ManeuverId, rests_on }
import ./day { Day, day_of, sooner }
import ./practice
import ./skill { Effect, Skill }

pub type Learner {
  pub readonly curriculum: Curriculum,
  pub readonly skills: List<Skill>,  // One for each maneuver, by its id.
  pub readonly history: Map<(ManeuverId, Moment), Attempt> = Map(),  // In the order recorded.
  pub readonly latest: Moment? = none,
  pub readonly today: Day? = none,  // The day that `skills` is for.

  // The day of each maneuver's last clean success. It isn't in `skills`, because a critical fault
  // mustn't take that practice away from the maneuvers beneath.
  pub readonly practiced: List<Day?>,

  // No maneuver's days run out before the end of this one, or ever if it's none. Without it, the
  // whole curriculum would be searched on each new day.
  safe_through: Day? = none,
}
  claim @skills.size == @curriculum.maneuvers.size

  // The history files each attempt under its own maneuver and time.
  claim every (id, at), attempt in @history {
    id < @skills.size
      and attempt.maneuver == @curriculum.maneuvers[id].name
      and attempt.at == at
      and @latest is some(latest)
      and at <= latest
  }

  // Its conditions are all known, so a faithful repeat can't be refused for one of them.
  claim every _, attempt in @history {
    every condition in attempt.conditions { @curriculum.conditions.has(condition) }
  }

  // A maneuver is independent exactly when the successes that count are enough.
  claim every id, skill in @skills {
    (skill.stage == :independent) == is_enough(skill.evidence.successes, @curriculum.maneuvers[id])
  }

  // Only an unaided success that was recorded for this maneuver counts toward it.
  claim every id, skill in @skills {
    every success in skill.evidence.successes {
      success.outcome == :success
        and success.help == :unaided
        and @history.get((id, success.at)) == success
    }
  }

  // No observation counts twice.
  claim every skill in @skills { are_in_strict_order(skill.evidence.successes) }

  // Nothing counts toward a maneuver unless its prerequisites are independent.
  claim every id, skill in @skills {
    every prerequisite in @curriculum.maneuvers[id].prerequisites {
      skill.evidence.successes.is_empty() or @skills[prerequisite].stage == :independent
    }
  }

  // Whatever counts is later than every critical fault in that maneuver or in one that it builds
  // on.
  claim every (root, at), fault in @history {
    every id, skill in @skills {
      if fault.outcome == :critical and rests_on(@curriculum.maneuvers, id, root) {
        every success in skill.evidence.successes { success.at > at }
      }
    }
  }

  // Only a recorded critical fault in that maneuver or beneath it is ever blamed for a setback, and
  // not once the maneuver is earned back.
  claim every id, skill in @skills {
    if skill.setback is some(fault) {
      skill.stage != :independent and fault.outcome == :critical and any root in 0..@skills.size {
        @history.get((root, fault.at)) == fault and rests_on(@curriculum.maneuvers, id, root)
      }
    }
  }

  // No method, even one that's added later, forgets or rewrites an attempt, or changes the school.
  claim every method {
    identical(@curriculum, (old self).curriculum)
      and every key, attempt in (old self).history { @history.get(key) == attempt }
  }

pub type Refusal =
  // Keeping either entry could hide a critical fault, or help that was given.
  | contradicts_earlier_entry
  // Taken now, a success from before a critical fault would pass for fresh evidence.
  | out_of_order
  // What has happened since that day can't be undone.
  | day_is_past

pub Refusal is Shown {
  fn text(self) -> LogLine {
    match self {
      :contradicts_earlier_entry =>
        "an earlier entry says something else about this maneuver at this time"
      :out_of_order => "this attempt happened before one that's already recorded"
      :day_is_past => "the learner's standings are already for a later day"
    }
  }
}

pub fn Learner.new(take curriculum: Curriculum) -> Learner {
  claim identical(result.curriculum, old curriculum)
  claim result.history.is_empty() and result.latest is none
  claim every skill in result.skills {
    skill.stage == :not_introduced and skill.evidence.successes.is_empty() and skill.setback is none
  }

  count = curriculum.maneuvers.size
  Learner { skills: List.filled(count, Skill {}), practiced: List.filled(count, none), curriculum }
}

pub fn Learner.skill(self, maneuver: Str) -> Skill {
  claim succeeds == @curriculum.maneuvers.any(known => known.name == maneuver)
  claim every id, known in @curriculum.maneuvers {
    if succeeds and known.name == maneuver { identical(result, @skills[id]) }
  }

  @skills[@curriculum.id_of(maneuver)]
}

// The names of the maneuvers that the learner can do without help.
pub fn Learner.independent_maneuvers(self) -> List<Text> {
  claim every id, maneuver in @curriculum.maneuvers {
    result.has(maneuver.name) == (@skills[id].stage == :independent)
  }

  claim every name in result { @curriculum.has(name) }

  var names = List<Text>()
  for id, skill in @skills {
    if skill.stage == :independent { names.push(@curriculum.maneuvers[id].name) }
  }

  names
}

// The maneuver's direct prerequisites that aren't independent.
pub fn Learner.waiting_for(self, id: ManeuverId) -> List<ManeuverId> {
  claim every other: ManeuverId {
    result.has(other)
      == (@curriculum.maneuvers[id].prerequisites.has(other)
        and @skills[other].stage != :independent)
  }

  @curriculum.maneuvers[id].prerequisites.filter(other => @skills[other].stage != :independent)
}

// For each maneuver, by its id, the last day on which it will be independent if there are no
// further attempts. That's none if it isn't independent, or if no limit on days applies to it.
pub fn Learner.good_through(self) -> List<Day?> {
  var days = practice.earliest_deadlines(@curriculum, @practiced)
  for id, skill in @skills {
    if skill.stage != :independent { days[id] = none }
  }

  days
}

// Notes that the maneuver was explained or shown. An attempt at it introduces it too.
pub fn Learner.introduce(edit self, maneuver: Str) {
  claim identical(self, Learner { ..old self, skills: @skills })
  claim succeeds == @curriculum.maneuvers.any(known => known.name == maneuver)
  claim every id, was in old @skills {
    if @curriculum.maneuvers[id].name == maneuver and was.stage == :not_introduced {
      identical(@skills[id], Skill { ..was, stage: :introduced })
    } else {
      identical(@skills[id], was)
    }
  }

  @skills[@curriculum.id_of(maneuver)].introduce()
}

// The learner as they stand at the end of `day`, if they make no further attempts. The caller's own
// Learner is left as it was, so it can still take attempts from before that day.
pub fn Learner.as_of(take self, day: Day) -> Learner {
  var later = self
  later.advance_to(day)
  later
}

// Lapses each maneuver whose days have run out by the start of `day`.
fn Learner.advance_to(edit self, day: Day) {
  if @today is some(today) and day < today { fail Refusal.day_is_past }
  @today = day
  if day <= (@safe_through else day) { return }

  @safe_through = none
  for id, deadline in practice.deadlines(@curriculum, @practiced) {
    last = deadline else continue
    if last < day {
      @skills[id].expire(last + 1)
    } else {
      @safe_through = sooner(last, @safe_through)
    }
  }

  update_holds(edit @skills, @curriculum)
}

// Records an attempt, and says what it did. Attempts have to come in the order that they happened,
// apart from repeats. One that's refused changes nothing.
pub fn Learner.record(edit self, attempt: Attempt) -> Effect {
  spec before = old self
  spec maneuvers = before.curriculum.maneuvers
  claim identical(@curriculum, before.curriculum)

  // A refusal or a repeat changes nothing.
  claim if fails or result == :repeated { identical(self, before) }
  claim if succeeds {
    any maneuver in maneuvers { maneuver.name == attempt.maneuver }
  }

  // An observation that's in the history is never taken again. It's ignored if it says the same,
  // and refused if it differs in anything.
  claim every own, maneuver in maneuvers {
    if maneuver.name == attempt.maneuver
        and before.history.get((own, attempt.at)) is some(earlier) {
      if is_same_observation(earlier, attempt) { succeeds and result == :repeated } else { fails }
    }
  }

  // A new one changes just what `follows` says.
  claim every own, maneuver in maneuvers {
    if maneuver.name == attempt.maneuver and not before.history.has((own, attempt.at)) {
      succeeds == before.is_acceptable(attempt)
        and if succeeds { result != :repeated and @follows(before, own, attempt) }
    }
  }

  // The effect that's returned is what happened.
  claim every own, maneuver in maneuvers {
    if maneuver.name == attempt.maneuver and succeeds and result != :repeated {
      @is_told_by(result, before, own, attempt)
    }
  }

  // Whatever the other rules say, a learner is only ever trusted with more for an unaided success
  // at that very maneuver, and with less for a dangerous mistake in it or beneath it.
  claim every id, was in before.skills {
    if was.stage != :independent and @skills[id].stage == :independent {
      (attempt.maneuver, attempt.outcome, attempt.help) == (maneuvers[id].name, :success, :unaided)
    }
  }

  claim every id, was in before.skills {
    if was.stage == :independent and @skills[id].stage != :independent {
      attempt.outcome == :critical and any root, maneuver in maneuvers {
        maneuver.name == attempt.maneuver and rests_on(maneuvers, id, root)
      }
    }
  }

  id = @curriculum.id_of(attempt.maneuver)
  @curriculum.check_conditions(attempt.conditions)

  if @history.get((id, attempt.at)) is some(earlier) {
    if not earlier.agrees_with(attempt) { fail Refusal.contradicts_earlier_entry }
    return :repeated
  }

  if @latest is some(latest) and attempt.at < latest { fail Refusal.out_of_order }

  today = day_of(attempt.at)
  @advance_to(today)
  is_ready = @waiting_for(id).is_empty()

  // A success that's about to count can't tie with a fault at or beneath its maneuver.
  proof faults_are_past(self, id, attempt.at)
  @history[(id, attempt.at)] = attempt
  @latest = attempt.at
  if attempt.outcome == :success and attempt.help == :unaided and is_ready {
    @practiced[id] = today
    if @curriculum.maneuvers[id].lapse_days is some(limit) {
      @safe_through = sooner(today + limit, @safe_through)
    }
  }

  effect: Effect = match attempt.outcome {
    :success => @skills[id].succeed(@curriculum.maneuvers[id], attempt, is_ready)
    :failure => @skills[id].stumble(@curriculum.maneuvers[id], attempt)
    :critical => :demoted(demote(edit @skills, @curriculum, id, attempt))
  }

  if effect is :lapsed | :restored { update_holds(edit @skills, @curriculum) }
  effect
}

// Each earned maneuver that isn't lapsed is on hold, unless all beneath it are independent.
fn update_holds(edit skills: [Skill], curriculum: Curriculum) {
  require skills.size == curriculum.maneuvers.size

  // Prerequisites come first, so one pass reaches the indirect ones too.
  for id, maneuver in curriculum.maneuvers {
    if skills[id].stage is :independent | :on_hold {
      is_ready = maneuver.prerequisites.all(other => skills[other].stage == :independent)
      skills[id].stage = if is_ready { :independent } else { :on_hold }
    }
  }
}

// Sets back `root` and all that builds on it, and returns the names of the others that it cost.
fn demote(
  edit skills: [Skill],
  curriculum: Curriculum,
  root: ManeuverId,
  fault: Attempt,
) -> List<Text> {
  require skills.size == curriculum.maneuvers.size
  claim every id in 0..skills.size {
    if rests_on(curriculum.maneuvers, id, root) {
      is_set_back(skills[id], (old skills)[id], fault, id == root)
    } else {
      identical(skills[id], (old skills)[id])
    }
  }

  claim every id, maneuver in curriculum.maneuvers {
    result.has(maneuver.name) == (id != root and has_lost_successes(skills[id], (old skills)[id]))
  }

  claim every name in result { curriculum.has(name) }

  var names = List<Text>()
  for id, is_resting in curriculum.resting_on(root) {
    if id == root {
      skills[id].start_over(fault)
    } else if is_resting and skills[id].lose_support(fault) {
      names.push(curriculum.maneuvers[id].name)
    }
  }

  names
}

// The rest of this file defines the claims' terms. It's kept apart from the code on purpose, so
// that one slip can't change both.

pub spec fn is_enough(successes: [Attempt], maneuver: Maneuver) -> Bool {
  successes.size >= maneuver.successes_needed and every condition in maneuver.conditions {
    any success in successes { success.conditions.has(condition) }
  }
}

pub spec fn are_in_strict_order(attempts: [Attempt]) -> Bool {
  every later in 0..attempts.size {
    every earlier in 0..later { attempts[earlier].at < attempts[later].at }
  }
}

// Whether two entries differ in nothing but how their conditions are listed.
pub spec fn is_same_observation(a: Attempt, b: Attempt) -> Bool {
  (a.at, a.maneuver, a.outcome, a.help) == (b.at, b.maneuver, b.outcome, b.help)
    and every condition: Text { a.conditions.has(condition) == b.conditions.has(condition) }
}

// A new attempt at a known maneuver is taken if its conditions are known and it isn't late.
pub spec fn Learner.is_acceptable(self, attempt: Attempt) -> Bool {
  attempt.conditions.all(condition => @curriculum.conditions.has(condition))
    and if @latest is some(latest) { latest <= attempt.at }
}

// Whether this is what `before` should become after a new attempt at the maneuver `own`.
pub spec fn Learner.follows(self, before: Learner, own: ManeuverId, attempt: Attempt) -> Bool {
  @history.get((own, attempt.at)) == attempt
    and @latest == attempt.at
    and (every key, earlier in before.history { @history.get(key) == earlier })
    and @history.values() == before.history.values() + [attempt]
    and every id, was in before.skills {
      if attempt.outcome == :critical and rests_on(before.curriculum.maneuvers, id, own) {
        is_set_back(@skills[id], was, attempt, id == own)
      } else if id == own and was.stage != :independent {
        @skills[id].evidence.successes == before.successes_after(own, attempt)
          and if @skills[id].stage == :independent {
            @skills[id].setback is none
          } else {
            @skills[id].stage == :practicing and @skills[id].setback == was.setback
          }
      } else {
        identical(@skills[id], was)
      }
    }
}

// The successes that count after a success or a failure at a maneuver that isn't independent.
pub spec fn Learner.successes_after(self, own: ManeuverId, attempt: Attempt) -> [Attempt] {
  successes = @skills[own].evidence.successes
  prerequisites = @curriculum.maneuvers[own].prerequisites
  if attempt.outcome == :failure { return successes[..max(successes.size - 1, 0)] }
  is_ready = every prerequisite in prerequisites { @skills[prerequisite].stage == :independent }
  if attempt.help == :unaided and is_ready { successes + [attempt] } else { successes }
}

// What a critical fault leaves of a skill that it reaches.
pub spec fn is_set_back(after: Skill, before: Skill, fault: Attempt, is_at_fault: Bool) -> Bool {
  if not is_at_fault and before.evidence.successes.is_empty() { return identical(after, before) }
  after.evidence.successes.is_empty()
    and after.setback == fault
    and after.stage == if is_at_fault { :introduced } else { :practicing }
}

pub spec fn has_lost_successes(after: Skill, before: Skill) -> Bool {
  after.evidence.successes.size < before.evidence.successes.size
}

// Whether `effect` is true of how a new attempt at the maneuver `own` turned `before` into this.
// No two of the cases overlap, so only one kind of effect can be.
pub spec fn Learner.is_told_by(
  self,
  effect: Effect,
  before: Learner,
  own: ManeuverId,
  attempt: Attempt,
) -> Bool {
  was = before.skills[own]
  now = @skills[own]
  had = was.evidence.successes
  has = now.evidence.successes
  is_success = attempt.outcome == :success and was.stage != :independent
  is_failure = attempt.outcome == :failure and was.stage != :independent
  match effect {
    :counted => is_success and has == had + [attempt] and now.stage == :practicing
    :earned => is_success and has == had + [attempt] and now.stage == :independent
    :helped => is_success and has == had and attempt.help != :unaided
    :too_early => is_success and has == had and attempt.help == :unaided
    :canceled(at) =>
      is_failure and had.last() is some(lost) and had == has + [lost] and lost.at == at
    :nothing_to_cancel => is_failure and had.is_empty() and has.is_empty()
    :still_independent =>
      attempt.outcome != :critical and was.stage == :independent and identical(now, was)
    :demoted(others) => attempt.outcome == :critical
      and others.all(name => before.curriculum.has(name))
      and every id, maneuver in before.curriculum.maneuvers {
        others.has(maneuver.name)
          == (id != own and has_lost_successes(@skills[id], before.skills[id]))
      }
    :still_on_hold => was.stage == :on_hold and now.stage == :on_hold
    :lapsed => was.stage != :lapsed and now.stage == :lapsed
    :still_lapsed => was.stage == :lapsed and identical(now, was)
    :refreshing | :refresher_canceled(_) => was.stage == :lapsed and now.stage == :lapsed
    :restored => was.stage == :lapsed and now.stage == :independent
    :repeated => false
  }
}

// Nobody is trusted with a maneuver while they aren't trusted with something beneath it, however
// far down that is.
pub proof fn independence_goes_all_the_way_down(
  learner: Learner,
  id: ManeuverId,
  root: ManeuverId,
) {
  require rests_on(learner.curriculum.maneuvers, id, root), learner.skills[id].stage == :independent
  decreases id
  claim root <= id and learner.skills[root].stage == :independent

  maneuvers = learner.curriculum.maneuvers
  if maneuvers[id].prerequisites.first_where(next => rests_on(maneuvers, next, root))
      is some(next) {
    independence_goes_all_the_way_down(learner, next, root)
  }
}

// Once a maneuver's prerequisites are independent, a new attempt at it is later than every critical
// fault beneath it, since they were earned back in between.
proof fn faults_are_past(learner: Learner, id: ManeuverId, now: Moment) {
  require id < learner.skills.size, not learner.history.has((id, now))
  require if learner.latest is some(latest) { latest <= now }

  spec maneuvers = learner.curriculum.maneuvers
  claim if every next in maneuvers[id].prerequisites {
    learner.skills[next].stage == :independent
  } {
    every (root, at), fault in learner.history {
      if fault.outcome == :critical and rests_on(maneuvers, id, root) { at < now }
    }
  }

  prove every skill in learner.skills {
    if skill.stage == :independent {
      skill.evidence.successes.size > 0 and skill.evidence.successes[0].at <= now
    }
  }
}
