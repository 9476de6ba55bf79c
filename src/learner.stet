// One learner's progress through a curriculum. This is the library's main module.
part lemmas/learner

import ./attempt { Attempt }
import ./curriculum { Curriculum, Maneuver, ManeuverId, rests_on }
import ./day { Day, day_of, sooner }
import ./practice { is_kept_up }
import ./skill { Effect, Lapse, Skill }

pub type Learner {
  pub readonly curriculum: Curriculum,
  pub readonly skills: List<Skill>,  // One for each maneuver, by its id.
  pub readonly history: Map<(ManeuverId, Moment), Attempt> = Map(),  // In the order recorded.
  pub readonly latest: Moment? = none,
  pub readonly today: Day? = none,  // The day that `skills` is for.

  // The day of each maneuver's last clean success. It isn't in `skills`, because a critical fault
  // mustn't take that practice away from the maneuvers beneath.
  pub readonly practiced: List<Day?>,

  // No maneuver's days run out before the end of this one, or ever if it's none. Without it, the
  // whole curriculum would be searched on each new day.
  safe_through: Day? = none,
}
  claim @skills.size == @curriculum.maneuvers.size and @practiced.size == @skills.size

  // The history files each attempt under its own maneuver and time.
  claim every (id, at), attempt in @history {
    id < @skills.size
      and attempt.maneuver == @curriculum.maneuvers[id].name
      and attempt.at == at
      and @latest is some(latest)
      and at <= latest
  }

  // Its conditions are all known, so a faithful repeat can't be refused for one of them.
  claim every _, attempt in @history {
    every condition in attempt.conditions { @curriculum.conditions.has(condition) }
  }

  // A maneuver is earned exactly when the successes that count are enough.
  claim every id, skill in @skills {
    has_earned(skill) == is_enough(skill.evidence.successes, @curriculum.maneuvers[id])
  }

  // One that's earned and isn't lapsed is independent exactly when its prerequisites are.
  claim every skill in @skills { (skill.stage == :lapsed) == (skill.lapse is not none) }
  claim every id in 0..@skills.size { is_held_rightly(@skills, @curriculum.maneuvers, id) }

  // One that isn't lapsed is within both of its limits, and no success is kept past its days.
  claim every id, skill in @skills {
    (can_lapse(skill) or skill.failures == 0)
      and if @curriculum.maneuvers[id].lapse_failures is some(limit) { skill.failures < limit }
  }

  claim every id, skill in @skills {
    if (can_lapse(skill) or can_expire(skill))
        and @curriculum.maneuvers[id].lapse_days is not none {
      @safe_through is some(safe) and is_kept_up(@curriculum.maneuvers, @practiced, id, safe)
    }
  }

  // While a maneuver has successes that could expire, nothing above it was practiced later than it.
  claim every id, skill in @skills {
    if can_expire(skill) { is_practiced_last(@curriculum.maneuvers, @practiced, id) }
  }

  claim if @safe_through is some(safe) { @today is some(today) and today <= safe }
  claim every last in @practiced {
    if last is some(day) { @today is some(today) and day <= today }
  }

  // Only an unaided success that was recorded for this maneuver counts toward it.
  claim every id, skill in @skills {
    every success in skill.evidence.successes {
      success.outcome == :success
        and success.help == :unaided
        and @history.get((id, success.at)) == success
    }
  }

  // No observation counts twice.
  claim every skill in @skills { are_in_strict_order(skill.evidence.successes) }

  // No more successes have counted than there were attempts, so the tally can't overflow.
  claim every skill in @skills {
    skill.expired + skill.evidence.successes.size <= @history.size
  }

  // Nothing counts toward a maneuver unless its prerequisites are earned.
  claim every id, skill in @skills {
    every prerequisite in @curriculum.maneuvers[id].prerequisites {
      skill.evidence.successes.is_empty() or has_earned(@skills[prerequisite])
    }
  }

  // Whatever counts is later than every critical fault in that maneuver or in one that it builds
  // on.
  claim every (root, at), fault in @history {
    every id, skill in @skills {
      if fault.outcome == :critical and rests_on(@curriculum.maneuvers, id, root) {
        every success in skill.evidence.successes { success.at > at }
      }
    }
  }

  // Only a recorded critical fault in that maneuver or beneath it is ever blamed for a setback, and
  // not once the maneuver is earned back.
  claim every id, skill in @skills {
    if skill.setback is some(fault) {
      not has_earned(skill) and fault.outcome == :critical and any root in 0..@skills.size {
        @history.get((root, fault.at)) == fault and rests_on(@curriculum.maneuvers, id, root)
      }
    }
  }

  // No method, even one that's added later, forgets or rewrites an attempt, or changes the school.
  claim every method {
    identical(@curriculum, (old self).curriculum)
      and every key, attempt in (old self).history { @history.get(key) == attempt }
  }

pub type Refusal =
  // Keeping either entry could hide a critical fault, or help that was given.
  | contradicts_earlier_entry
  // Taken now, a success from before a critical fault would pass for fresh evidence.
  | out_of_order
  // What has happened since that day can't be undone.
  | day_is_past

pub Refusal is Shown {
  fn text(self) -> LogLine {
    match self {
      :contradicts_earlier_entry =>
        "an earlier entry says something else about this maneuver at this time"
      :out_of_order => "this attempt happened before one that's already recorded"
      :day_is_past => "the learner's standings are already for a later day"
    }
  }
}

pub fn Learner.new(take curriculum: Curriculum) -> Learner {
  claim identical(result.curriculum, old curriculum)
  claim result.history.is_empty() and result.latest is none and result.today is none
  claim every last in result.practiced { last is none }
  claim every skill in result.skills {
    skill.stage == :not_introduced
      and skill.evidence.successes.is_empty()
      and skill.setback is none
      and skill.expired == 0
  }

  count = curriculum.maneuvers.size
  Learner { skills: List.filled(count, Skill {}), practiced: List.filled(count, none), curriculum }
}

pub fn Learner.skill(self, maneuver: Str) -> Skill {
  claim succeeds == @curriculum.maneuvers.any(known => known.name == maneuver)
  claim every id, known in @curriculum.maneuvers {
    if succeeds and known.name == maneuver { identical(result, @skills[id]) }
  }

  @skills[@curriculum.id_of(maneuver)]
}

// The names of the maneuvers that the learner can do without help.
pub fn Learner.independent_maneuvers(self) -> List<Text> {
  claim every id, maneuver in @curriculum.maneuvers {
    result.has(maneuver.name) == (@skills[id].stage == :independent)
  }

  claim every name in result { @curriculum.has(name) }

  var names = List<Text>()
  for id, skill in @skills {
    // Said here because the search for it is slow otherwise.
    invariant every name in names {
      any done in 0..id {
        @curriculum.maneuvers[done].name == name and @skills[done].stage == :independent
      }
    }

    if skill.stage == :independent { names.push(@curriculum.maneuvers[id].name) }
  }

  names
}

// The maneuver's direct prerequisites that aren't independent.
pub fn Learner.waiting_for(self, id: ManeuverId) -> List<ManeuverId> {
  claim every other: ManeuverId {
    result.has(other)
      == (@curriculum.maneuvers[id].prerequisites.has(other)
        and @skills[other].stage != :independent)
  }

  @curriculum.maneuvers[id].prerequisites.filter(other => @skills[other].stage != :independent)
}

// For each maneuver, by its id, the last day on which it will be independent if there are no
// further attempts. That's none if it isn't independent, or if no limit on days applies to it.
pub fn Learner.good_through(self) -> List<Day?> {
  spec maneuvers = @curriculum.maneuvers
  claim result.size == @skills.size
  claim every id, found in result {
    if found is some(last) {
      @skills[id].stage == :independent
        and @lasts(id, last)
        and not @lasts(id, last + 1)
        and @today is some(today)
        and today <= last
    } else {
      @skills[id].stage != :independent or every root, maneuver in maneuvers {
        if rests_on(maneuvers, id, root) { maneuver.lapse_days is none }
      }
    }
  }

  prove every id, skill in @skills {
    every root, beneath in @skills {
      if skill.stage == :independent and rests_on(maneuvers, id, root) {
        beneath.stage == :independent
      }
    }
  } by {
    independence_goes_all_the_way_down(self, id, root)
  }

  var days = practice.earliest_deadlines(@curriculum, @practiced)
  for id, skill in @skills {
    if skill.stage != :independent { days[id] = none }
  }

  days
}

// Notes that the maneuver was explained or shown. An attempt at it introduces it too.
pub fn Learner.introduce(edit self, maneuver: Str) {
  claim identical(self, Learner { ..old self, skills: @skills })
  claim succeeds == @curriculum.maneuvers.any(known => known.name == maneuver)
  claim every id, was in old @skills {
    if @curriculum.maneuvers[id].name == maneuver and was.stage == :not_introduced {
      identical(@skills[id], Skill { ..was, stage: :introduced })
    } else {
      identical(@skills[id], was)
    }
  }

  @skills[@curriculum.id_of(maneuver)].introduce()
}

// The learner as they stand at the end of `day`, if they make no further attempts. The caller's own
// Learner is left as it was, so it can still take attempts from before that day.
pub fn Learner.as_of(take self, day: Day) -> Learner {
  claim fails == ((old self).today is some(today) and day < today)
  claim if succeeds { result.has_aged_from(old self, day) }

  var later = self
  later.advance_to(day)
  later
}

// Lapses each maneuver whose days have run out by the start of `day`, or expires its successes.
fn Learner.advance_to(edit self, day: Day) {
  claim fails == (old @today is some(today) and day < today)
  claim if fails { identical(self, old self) } else { @has_aged_from(old self, day) }

  if @today is some(today) and day < today { fail Refusal.day_is_past }
  @today = day
  if day <= (@safe_through else day) { return }

  // Successes expire by their maneuver's own last clean success, but the same deadlines serve,
  // since nothing above a maneuver has a clean success while it's still to be earned or restored.
  deadlines = practice.deadlines(@curriculum, @practiced)
  @safe_through = expire_overdue(edit @skills, deadlines, day)
  update_holds(edit @skills, @curriculum, first: 0)
}

// Expires the skills whose deadlines are before `today`, and returns the soonest that's still to
// come.
fn expire_overdue(edit skills: [Skill], deadlines: [Day?], today: Day) -> Day? {
  require skills.size == deadlines.size
  claim every id, was in old skills {
    if can_lapse(was) and deadlines[id] is some(last) and last < today {
      is_lapsed_from(skills[id], was)
        and skills[id].lapse == Lapse { day: last + 1, cause: :lack_of_practice }
    } else if can_expire(was) and deadlines[id] is some(last) and last < today {
      is_expired_from(skills[id], was)
    } else {
      identical(skills[id], was)
    }
  }

  claim if result is some(soonest) { today <= soonest }
  claim every deadline in deadlines {
    if deadline is some(last) and today <= last { result is some(soonest) and soonest <= last }
  }

  var next: Day? = none
  for id, deadline in deadlines {
    last = deadline else continue
    if last < today { skills[id].expire(last + 1) } else { next = sooner(last, next) }
  }

  next
}

// Records an attempt, and says what it did. Attempts have to come in the order that they happened,
// apart from repeats. One that's refused changes nothing.
pub fn Learner.record(edit self, attempt: Attempt) -> Effect {
  spec before = old self
  spec maneuvers = before.curriculum.maneuvers
  claim identical(@curriculum, before.curriculum)

  // A refusal or a repeat changes nothing.
  claim if fails or result == :repeated { identical(self, before) }
  claim if succeeds {
    any maneuver in maneuvers { maneuver.name == attempt.maneuver }
  }

  // An observation that's in the history is never taken again. It's ignored if it says the same,
  // and refused if it differs in anything.
  claim every own, maneuver in maneuvers {
    if maneuver.name == attempt.maneuver
        and before.history.get((own, attempt.at)) is some(earlier) {
      if is_same_observation(earlier, attempt) { succeeds and result == :repeated } else { fails }
    }
  }

  // A new one first lets the days pass. It then changes just what `follows` says, and the effect
  // that's returned is what happened.
  claim every own, maneuver in maneuvers {
    if maneuver.name == attempt.maneuver and not before.history.has((own, attempt.at)) {
      succeeds == before.is_acceptable(attempt)
        and if succeeds {
          result != :repeated
            and @follows(before.as_of(day_of(attempt.at)), own, attempt)
            and @is_told_by(result, before.as_of(day_of(attempt.at)), own, attempt)
        }
    }
  }

  // The days that pass cost only the successes that expire, and undo no introduction.
  claim every id in 0..maneuvers.size {
    if succeeds and result != :repeated { @is_accounted_for(before, attempt, result, id) }
  }

  claim every id, was in before.skills {
    was.stage == :not_introduced or @skills[id].stage != :not_introduced
  }

  // Whatever the other rules say, a learner is only ever trusted with more for an unaided success,
  // and with less for a dangerous mistake or a lapse. Nothing moves up above a lapsed maneuver.
  claim every id in 0..maneuvers.size { @is_only_won_fairly(before, attempt, id) }
  claim every id in 0..maneuvers.size { @is_only_lost_fairly(before, attempt, id) }
  claim every id in 0..maneuvers.size { @gains_nothing_above_a_lapse(before, id) }

  // After a gap of more than a maneuver's `lapse_days`, nothing from before it helps to earn or
  // restore that maneuver.
  claim every id in 0..maneuvers.size {
    if succeeds and result != :repeated { @owes_nothing_to_stale_successes(before, attempt, id) }
  }

  id = @curriculum.id_of(attempt.maneuver)
  @curriculum.check_conditions(attempt.conditions)

  if @history.get((id, attempt.at)) is some(earlier) {
    if not earlier.agrees_with(attempt) { fail Refusal.contradicts_earlier_entry }
    return :repeated
  }

  if @latest is some(latest) and attempt.at < latest { fail Refusal.out_of_order }

  @advance_to(day_of(attempt.at))
  spec morning = self
  effect = @apply(id, attempt)
  prove every other in 0..maneuvers.size { @is_accounted_for(before, attempt, effect, other) } by {
    effect_accounts_for_successes(self, morning, before, id, attempt, effect, other)
  }

  prove every other in 0..maneuvers.size { @is_only_won_fairly(before, attempt, other) } by {
    wins_are_fair(self, morning, before, id, attempt, other)
  }

  prove every other in 0..maneuvers.size { @is_only_lost_fairly(before, attempt, other) } by {
    losses_are_fair(self, morning, before, id, attempt, other)
  }

  prove every other in 0..maneuvers.size { @gains_nothing_above_a_lapse(before, other) } by {
    a_lapse_stops_gains(self, morning, before, id, attempt, other)
  }

  prove every other in 0..maneuvers.size {
    @owes_nothing_to_stale_successes(before, attempt, other)
  } by {
    stale_successes_are_gone(self, morning, before, id, attempt, other)
  }

  effect
}

// Takes a new attempt at the maneuver `id`, which `record` has accepted, on the attempt's own day.
fn Learner.apply(edit self, id: ManeuverId, attempt: Attempt) -> Effect {
  proved require id < @skills.size and @curriculum.maneuvers[id].name == attempt.maneuver
  proved require not @history.has((id, attempt.at)) and @is_acceptable(attempt)
  proved require @today == day_of(attempt.at)
  claim @follows(old self, id, attempt)
  claim @is_told_by(result, old self, id, attempt)

  is_ready = @waiting_for(id).is_empty()

  // A success that's about to count can't tie with a fault at or beneath its maneuver.
  proof faults_are_past(self, id, attempt.at)
  proof support_goes_all_the_way_down(self, id)
  @history[(id, attempt.at)] = attempt
  @latest = attempt.at
  if attempt.outcome == :success and attempt.help == :unaided and is_ready {
    today = day_of(attempt.at)
    @practiced[id] = today
    if @curriculum.maneuvers[id].lapse_days is some(limit) {
      @safe_through = sooner(today + limit, @safe_through)
    }
  }

  effect: Effect = match attempt.outcome {
    :success => @skills[id].succeed(@curriculum.maneuvers[id], attempt, is_ready)
    :failure => @skills[id].stumble(@curriculum.maneuvers[id], attempt)
    :critical => :demoted(demote(edit @skills, @curriculum, id, attempt))
  }

  if effect is :lapsed | :restored { update_holds(edit @skills, @curriculum, first: id + 1) }

  // Said here because the search for it is slow otherwise.
  prove every other, skill in @skills {
    every success in skill.evidence.successes {
      (old @skills)[other].evidence.successes.has(success)
        or (other == id and success == attempt and is_ready and attempt.outcome == :success)
    }
  }

  effect
}

// Each earned maneuver that isn't lapsed is on hold, unless all beneath it are independent. Those
// before `first` have to be right already.
fn update_holds(edit skills: [Skill], curriculum: Curriculum, first: ManeuverId) {
  require first <= skills.size == curriculum.maneuvers.size
  claim every id, was in old skills {
    if id < first { identical(skills[id], was) } else { differs_only_in_hold(skills[id], was) }
  }

  claim every id in first..skills.size { is_held_rightly(skills, curriculum.maneuvers, id) }

  // Prerequisites come first, so one pass reaches the indirect ones too.
  for id in first..skills.size {
    if skills[id].stage is :independent | :on_hold {
      maneuver = curriculum.maneuvers[id]
      is_ready = maneuver.prerequisites.all(other => skills[other].stage == :independent)
      skills[id].stage = if is_ready { :independent } else { :on_hold }
    }
  }
}

// Sets back `root` and all that builds on it, and returns the names of the others that it cost.
fn demote(
  edit skills: [Skill],
  curriculum: Curriculum,
  root: ManeuverId,
  fault: Attempt,
) -> List<Text> {
  require skills.size == curriculum.maneuvers.size
  claim every id in 0..skills.size {
    if rests_on(curriculum.maneuvers, id, root) {
      is_set_back(skills[id], (old skills)[id], fault, id == root)
    } else {
      identical(skills[id], (old skills)[id])
    }
  }

  claim every id, maneuver in curriculum.maneuvers {
    result.has(maneuver.name) == (id != root and has_lost_successes(skills[id], (old skills)[id]))
  }

  claim every name in result { curriculum.has(name) }

  var names = List<Text>()
  for id, is_resting in curriculum.resting_on(root) {
    if id == root {
      skills[id].start_over(fault)
    } else if is_resting and skills[id].lose_support(fault) {
      names.push(curriculum.maneuvers[id].name)
    }
  }

  names
}

// The rest of this file defines the claims' terms. It's kept apart from the code on purpose, so
// that one slip can't change both.

pub spec fn is_enough(successes: [Attempt], maneuver: Maneuver) -> Bool {
  successes.size >= maneuver.successes_needed and every condition in maneuver.conditions {
    any success in successes { success.conditions.has(condition) }
  }
}

pub spec fn has_earned(skill: Skill) -> Bool { can_lapse(skill) or skill.stage == :lapsed }

pub spec fn can_lapse(skill: Skill) -> Bool {
  skill.stage == :independent or skill.stage == :on_hold
}

// Whether the skill has any success toward restoring it, or toward earning it.
pub spec fn can_expire(skill: Skill) -> Bool {
  if can_lapse(skill) { return false }
  if skill.lapse is some(lapse) {
    lapse.refresher is not none
  } else {
    not skill.evidence.successes.is_empty()
  }
}

// Whether the maneuver has had a clean success, and none above it has had one on a later day.
pub spec fn is_practiced_last(maneuvers: [Maneuver], practiced: [Day?], id: Size) -> Bool {
  id < practiced.size and practiced[id] is some(own) and every above, last in practiced {
    if rests_on(maneuvers, above, id) and last is some(day) { day <= own }
  }
}

pub spec fn has_support(skills: [Skill], maneuver: Maneuver) -> Bool {
  every other in maneuver.prerequisites {
    other < skills.size and skills[other].stage == :independent
  }
}

pub spec fn is_held_rightly(skills: [Skill], maneuvers: [Maneuver], id: Size) -> Bool {
  id < skills.size
    and id < maneuvers.size
    and if can_lapse(skills[id]) {
      (skills[id].stage == :independent) == has_support(skills, maneuvers[id])
    }
}

pub spec fn differs_only_in_hold(after: Skill, before: Skill) -> Bool {
  identical(after, Skill { ..before, stage: after.stage })
    and if can_lapse(before) { can_lapse(after) } else { after.stage == before.stage }
}

// Whether the skill has just lapsed, and has kept the successes that earned it.
pub spec fn is_lapsed_from(after: Skill, before: Skill) -> Bool {
  identical(after, Skill { ..before, stage: :lapsed, failures: 0, lapse: after.lapse })
    and after.lapse is some(lapse)
    and lapse.refresher is none
}

// Whether the skill has lost just its refresher success, or else just the successes that counted.
pub spec fn is_expired_from(after: Skill, before: Skill) -> Bool {
  if before.lapse is some(lapse) {
    return identical(after, Skill { ..before, lapse: Lapse { ..lapse, refresher: none } })
  }

  identical(after, Skill { ..before, evidence: after.evidence, expired: after.expired })
    and after.evidence.successes.is_empty()
    and after.expired == before.expired + before.evidence.successes.size
}

// Whether the skill has come any nearer to being earned or restored.
pub spec fn has_gained(after: Skill, before: Skill) -> Bool {
  after.evidence.successes.size > before.evidence.successes.size
    or (after.lapse?.refresher is not none and after.lapse?.refresher != before.lapse?.refresher)
    or (can_lapse(after) and not can_lapse(before))
}

// Whether the maneuver and all beneath it are within their `lapse_days` on that day.
pub spec fn Learner.lasts(self, id: Int, day: Int) -> Bool {
  every root in 0..@skills.size {
    if rests_on(@curriculum.maneuvers, id, root) {
      is_kept_up(@curriculum.maneuvers, @practiced, root, day)
    }
  }
}

// Whether this is what `before` should become by `day`, with no attempts.
pub spec fn Learner.has_aged_from(self, before: Learner, day: Day) -> Bool {
  maneuvers = before.curriculum.maneuvers
  @today == day
    and identical(@curriculum, before.curriculum)
    and identical(@history, before.history)
    and @latest == before.latest
    and @practiced == before.practiced
    and every id, was in before.skills {
      if can_lapse(was) and not is_kept_up(maneuvers, before.practiced, id, day) {
        is_lapsed_from(@skills[id], was)
          and @skills[id].lapse is some(lapse)
          and lapse.cause == :lack_of_practice
          and is_kept_up(maneuvers, before.practiced, id, lapse.day - 1)
          and not is_kept_up(maneuvers, before.practiced, id, lapse.day)
      } else if can_expire(was) and is_stale(maneuvers[id], before.practiced[id], day) {
        is_expired_from(@skills[id], was)
      } else {
        differs_only_in_hold(@skills[id], was)
      }
    }
}

pub spec fn are_in_strict_order(attempts: [Attempt]) -> Bool {
  every later in 0..attempts.size {
    every earlier in 0..later { attempts[earlier].at < attempts[later].at }
  }
}

// Whether two entries differ in nothing but how their conditions are listed.
pub spec fn is_same_observation(a: Attempt, b: Attempt) -> Bool {
  (a.at, a.maneuver, a.outcome, a.help) == (b.at, b.maneuver, b.outcome, b.help)
    and every condition: Text { a.conditions.has(condition) == b.conditions.has(condition) }
}

// A new attempt at a known maneuver is taken if its conditions are known and it isn't late.
pub spec fn Learner.is_acceptable(self, attempt: Attempt) -> Bool {
  attempt.conditions.all(condition => @curriculum.conditions.has(condition))
    and (if @latest is some(latest) { latest <= attempt.at })
    and if @today is some(today) { today <= day_of(attempt.at) }
}

// Whether this is what `before` should become after a new attempt at the maneuver `own`, on the
// same day.
pub spec fn Learner.follows(self, before: Learner, own: ManeuverId, attempt: Attempt) -> Bool {
  @history.get((own, attempt.at)) == attempt
    and @latest == attempt.at
    and @today == before.today
    and identical(@curriculum, before.curriculum)
    and (every id, last in before.practiced {
      @practiced[id]
        == if id == own and before.is_clean(own, attempt) { before.today } else { last }
    })
    and (every key, earlier in before.history { @history.get(key) == earlier })
    and @history.values() == before.history.values() + [attempt]
    and every id, was in before.skills {
      if attempt.outcome == :critical and rests_on(before.curriculum.maneuvers, id, own) {
        is_set_back(@skills[id], was, attempt, id == own)
      } else if id == own and has_earned(was) {
        before.is_upkeep(@skills[id], own, attempt)
      } else if id == own {
        @skills[id].evidence.successes == before.successes_after(own, attempt)
          and if @skills[id].stage == :independent {
            @skills[id].setback is none
          } else {
            @skills[id].stage == :practicing and @skills[id].setback == was.setback
          }
          and @skills[id].failures == 0
          and @skills[id].expired == was.expired
      } else if attempt.outcome != :critical
          and @skills[own].stage != before.skills[own].stage
          and has_earned(before.skills[own]) {
        differs_only_in_hold(@skills[id], was)
      } else {
        identical(@skills[id], was)
      }
    }
}

pub spec fn Learner.is_clean(self, own: ManeuverId, attempt: Attempt) -> Bool {
  (attempt.outcome, attempt.help) == (:success, :unaided)
    and has_support(@skills, @curriculum.maneuvers[own])
}

// Whether `after` is what a success or a failure should make of a maneuver that's earned.
pub spec fn Learner.is_upkeep(self, after: Skill, own: ManeuverId, attempt: Attempt) -> Bool {
  was = @skills[own]
  is_failure = attempt.outcome == :failure
  if not is_failure and not @is_clean(own, attempt) { return identical(after, was) }

  if was.lapse is some(lapse) {
    return if is_failure {
      identical(after, Skill { ..was, lapse: Lapse { ..lapse, refresher: none } })
    } else if lapse.refresher is none {
      identical(after, Skill { ..was, lapse: Lapse { ..lapse, refresher: attempt.at } })
    } else {
      identical(after, Skill { ..was, stage: :independent, lapse: none })
    }
  }

  if not is_failure { return identical(after, Skill { ..was, failures: 0 }) }
  limit = @curriculum.maneuvers[own].lapse_failures else return identical(after, was)
  if was.failures + 1 == limit {
    is_lapsed_from(after, was) and after.lapse?.day == @today and after.lapse?.cause == :failures
  } else {
    identical(after, Skill { ..was, failures: after.failures })
      and after.failures == was.failures + 1
  }
}

// The successes that count after a success or a failure at a maneuver that isn't earned.
pub spec fn Learner.successes_after(self, own: ManeuverId, attempt: Attempt) -> [Attempt] {
  successes = @skills[own].evidence.successes
  if attempt.outcome == :failure { return successes[..max(successes.size - 1, 0)] }
  if @is_clean(own, attempt) { successes + [attempt] } else { successes }
}

// What a critical fault leaves of a skill that it reaches.
pub spec fn is_set_back(after: Skill, before: Skill, fault: Attempt, is_at_fault: Bool) -> Bool {
  if not is_at_fault and before.evidence.successes.is_empty() { return identical(after, before) }
  after.evidence.successes.is_empty()
    and after.setback == fault
    and after.lapse is none
    and after.failures == 0
    and after.expired == before.expired
    and after.stage == if is_at_fault { :introduced } else { :practicing }
}

pub spec fn has_lost_successes(after: Skill, before: Skill) -> Bool {
  after.evidence.successes.size < before.evidence.successes.size
}

// Whether `effect` is true of how a new attempt at the maneuver `own` turned `before` into this.
// No two of the cases overlap, so only one kind of effect can be.
pub spec fn Learner.is_told_by(
  self,
  effect: Effect,
  before: Learner,
  own: ManeuverId,
  attempt: Attempt,
) -> Bool {
  was = before.skills[own]
  now = @skills[own]
  had = was.evidence.successes
  has = now.evidence.successes
  is_success = attempt.outcome == :success and not has_earned(was)
  is_failure = attempt.outcome == :failure and not has_earned(was)
  match effect {
    :counted => is_success and has == had + [attempt] and now.stage == :practicing
    :earned => is_success and has == had + [attempt] and now.stage == :independent
    :helped => is_success and has == had and attempt.help != :unaided
    :too_early => is_success and has == had and attempt.help == :unaided
    :canceled(at) =>
      is_failure and had.last() is some(lost) and had == has + [lost] and lost.at == at
    :nothing_to_cancel => is_failure and had.is_empty() and has.is_empty()
    :still_independent =>
      attempt.outcome != :critical and was.stage == :independent and now.stage == :independent
    :demoted(others) => attempt.outcome == :critical
      and others.all(name => before.curriculum.has(name))
      and every id, maneuver in before.curriculum.maneuvers {
        others.has(maneuver.name)
          == (id != own and has_lost_successes(@skills[id], before.skills[id]))
      }
    :still_on_hold => was.stage == :on_hold and now.stage == :on_hold
    :lapsed => attempt.outcome == :failure and can_lapse(was) and now.stage == :lapsed
    :still_lapsed => was.stage == :lapsed and identical(now, was)
    :refreshing =>
      was.stage == :lapsed and was.lapse?.refresher is none and now.lapse?.refresher == attempt.at
    :refresher_canceled(at) =>
      was.lapse?.refresher == at and now.stage == :lapsed and now.lapse?.refresher is none
    :restored => was.stage == :lapsed and now.stage == :independent
    :repeated => false
  }
}

// The successes that count toward a maneuver, going by nothing but what an attempt is said to do.
pub spec fn left_after(
  before: [Attempt],
  maneuver: Str,
  attempt: Attempt,
  effect: Effect,
) -> [Attempt] {
  is_own = attempt.maneuver == maneuver
  match effect {
    :counted | :earned if is_own => before + [attempt]
    :canceled(_) if is_own => before[..max(before.size - 1, 0)]
    :demoted(others) if is_own or others.has(maneuver) => []
    else => before
  }
}

// The day of a maneuver's last clean success, or none if it's earned. Its successes expire from it.
pub spec fn Learner.last_counted(self, id: ManeuverId) -> Day? {
  if has_earned(@skills[id]) { none } else { @practiced[id] }
}

// That day, going by nothing but what an attempt is said to do.
pub spec fn last_counted_after(
  before: Day?,
  maneuver: Str,
  attempt: Attempt,
  effect: Effect,
) -> Day? {
  match effect {
    :counted if attempt.maneuver == maneuver => day_of(attempt.at)
    :earned if attempt.maneuver == maneuver => none
    else => before
  }
}

// Whether expiry and then `effect` explain all that a new attempt did to a maneuver's successes.
pub spec fn Learner.is_accounted_for(
  self,
  before: Learner,
  attempt: Attempt,
  effect: Effect,
  id: ManeuverId,
) -> Bool {
  maneuver = before.curriculum.maneuvers[id]
  last = before.last_counted(id)
  had = unexpired(before.skills[id].evidence.successes, maneuver, last, day_of(attempt.at))
  has = @skills[id].evidence.successes
  has == left_after(had, maneuver.name, attempt, effect)
    and (has.is_empty()
      or @last_counted(id) == last_counted_after(last, maneuver.name, attempt, effect))
}

pub spec fn unexpired(successes: [Attempt], maneuver: Maneuver, last: Day?, day: Int) -> [Attempt] {
  if is_stale(maneuver, last, day) { [] } else { successes }
}

// Independence is won by an unaided success at that very maneuver, or at a lapsed one beneath it
// that had it on hold.
pub spec fn Learner.is_only_won_fairly(
  self,
  before: Learner,
  attempt: Attempt,
  id: ManeuverId,
) -> Bool {
  maneuvers = before.curriculum.maneuvers
  was = before.skills[id].stage
  if was == :independent or @skills[id].stage != :independent { return true }
  (attempt.outcome, attempt.help) == (:success, :unaided) and any root, maneuver in maneuvers {
    maneuver.name == attempt.maneuver
      and if was == :on_hold {
        rests_on(maneuvers, id, root) and before.skills[root].stage == :lapsed
      } else {
        root == id
      }
  }
}

// Independence is lost to a critical fault or a lapse, in that maneuver or beneath it.
pub spec fn Learner.is_only_lost_fairly(
  self,
  before: Learner,
  attempt: Attempt,
  id: ManeuverId,
) -> Bool {
  maneuvers = before.curriculum.maneuvers
  if before.skills[id].stage != :independent or @skills[id].stage == :independent { return true }
  any root, maneuver in maneuvers {
    rests_on(maneuvers, id, root)
      and (@skills[root].stage == :lapsed
        or (maneuver.name == attempt.maneuver and attempt.outcome == :critical))
  }
}

// Nothing is earned or refreshed while a maneuver beneath it is lapsed.
pub spec fn Learner.gains_nothing_above_a_lapse(self, before: Learner, id: ManeuverId) -> Bool {
  every root, beneath in @skills {
    if beneath.stage == :lapsed and root != id and rests_on(@curriculum.maneuvers, id, root) {
      not has_gained(@skills[id], before.skills[id])
    }
  }
}

// Whether, by `day`, more than a maneuver's `lapse_days` have passed since the day `last`.
pub spec fn is_stale(maneuver: Maneuver, last: Day?, day: Int) -> Bool {
  maneuver.lapse_days is some(limit) and last is some(then) and day >= then + limit + 1
}

// If a maneuver had yet to be earned or restored, and its own last clean success is stale, one
// attempt can't do that. Only that attempt can be left counting toward it.
pub spec fn Learner.owes_nothing_to_stale_successes(
  self,
  before: Learner,
  attempt: Attempt,
  id: ManeuverId,
) -> Bool {
  (was, now) = (before.skills[id], @skills[id])
  if not can_lapse(was)
      and is_stale(before.curriculum.maneuvers[id], before.practiced[id], day_of(attempt.at)) {
    if was.stage == :lapsed and now.lapse is some(lapse) {
      lapse.refresher is none or lapse.refresher == attempt.at
    } else {
      not has_earned(now) and every success in now.evidence.successes { success == attempt }
    }
  }
}
