// The terms that the claims in src/learner.stet use, by subject. They restate the rules apart from
// the code on purpose, so that one slip can't change both.
part of learner

// ---- Earning a maneuver ----

pub spec fn has_earned(skill: Skill) -> Bool { can_lapse(skill) or skill.stage == :lapsed }

pub spec fn is_enough(successes: [Attempt], maneuver: Maneuver) -> Bool {
  successes.size >= maneuver.successes_needed and every condition in maneuver.conditions {
    any success in successes { success.conditions.has(condition) }
  }
}

pub spec fn are_in_strict_order(attempts: [Attempt]) -> Bool {
  every later in 0..attempts.size {
    every earlier in 0..later { attempts[earlier].at < attempts[later].at }
  }
}

pub spec fn Learner.is_clean(self, own: ManeuverId, attempt: Attempt) -> Bool {
  (attempt.outcome, attempt.help) == (:success, :unaided)
    and has_support(@skills, @curriculum.maneuvers[own])
}

// The successes that count after a success or a failure at a maneuver that isn't earned.
pub spec fn Learner.successes_after(self, own: ManeuverId, attempt: Attempt) -> [Attempt] {
  successes = @skills[own].evidence.successes
  if attempt.outcome == :failure { return successes[..max(successes.size - 1, 0)] }
  if @is_clean(own, attempt) { successes + [attempt] } else { successes }
}

// ---- Holds ----

pub spec fn has_support(skills: [Skill], maneuver: Maneuver) -> Bool {
  every other in maneuver.prerequisites {
    other < skills.size and skills[other].stage == :independent
  }
}

pub spec fn is_held_rightly(skills: [Skill], maneuvers: [Maneuver], id: Size) -> Bool {
  id < skills.size
    and id < maneuvers.size
    and if can_lapse(skills[id]) {
      (skills[id].stage == :independent) == has_support(skills, maneuvers[id])
    }
}

pub spec fn differs_only_in_hold(after: Skill, before: Skill) -> Bool {
  identical(after, Skill { ..before, stage: after.stage })
    and if can_lapse(before) { can_lapse(after) } else { after.stage == before.stage }
}

// ---- Lapses and refreshers ----

pub spec fn can_lapse(skill: Skill) -> Bool {
  skill.stage == :independent or skill.stage == :on_hold
}

// Whether the skill has just lapsed, and has kept the successes that earned it.
pub spec fn is_lapsed_from(after: Skill, before: Skill) -> Bool {
  identical(after, Skill { ..before, stage: :lapsed, failures: 0, lapse: after.lapse })
    and after.lapse is some(lapse)
    and lapse.refresher is none
}

// Whether the maneuver and all beneath it are within their `lapse_days` on that day.
pub spec fn Learner.lasts(self, id: Int, day: Int) -> Bool {
  every root in 0..@skills.size {
    if rests_on(@curriculum.maneuvers, id, root) {
      is_kept_up(@curriculum.maneuvers, @practiced, root, day)
    }
  }
}

// Whether `after` is what a success or a failure should make of a maneuver that's earned.
pub spec fn Learner.is_upkeep(self, after: Skill, own: ManeuverId, attempt: Attempt) -> Bool {
  was = @skills[own]
  is_failure = attempt.outcome == :failure
  if not is_failure and not @is_clean(own, attempt) { return identical(after, was) }

  if was.lapse is some(lapse) {
    return if is_failure {
      identical(after, Skill { ..was, lapse: Lapse { ..lapse, refresher: none } })
    } else if lapse.refresher is none {
      identical(after, Skill { ..was, lapse: Lapse { ..lapse, refresher: attempt.at } })
    } else {
      identical(after, Skill { ..was, stage: :independent, lapse: none })
    }
  }

  if not is_failure { return identical(after, Skill { ..was, failures: 0 }) }
  limit = @curriculum.maneuvers[own].lapse_failures else return identical(after, was)
  if was.failures + 1 == limit {
    is_lapsed_from(after, was) and after.lapse?.day == @today and after.lapse?.cause == :failures
  } else {
    identical(after, Skill { ..was, failures: after.failures })
      and after.failures == was.failures + 1
  }
}

// ---- Expiry ----

// Whether the skill has any success toward restoring it, or toward earning it.
pub spec fn can_expire(skill: Skill) -> Bool {
  if can_lapse(skill) { return false }
  if skill.lapse is some(lapse) {
    lapse.refresher is not none
  } else {
    not skill.evidence.successes.is_empty()
  }
}

// Whether, by `day`, more than a maneuver's `lapse_days` have passed since the day `last`.
pub spec fn is_stale(maneuver: Maneuver, last: Day?, day: Int) -> Bool {
  maneuver.lapse_days is some(limit) and last is some(then) and day >= then + limit + 1
}

pub spec fn unexpired(successes: [Attempt], maneuver: Maneuver, last: Day?, day: Int) -> [Attempt] {
  if is_stale(maneuver, last, day) { [] } else { successes }
}

// Whether the skill has lost just its refresher success, or else just the successes that counted.
pub spec fn is_expired_from(after: Skill, before: Skill) -> Bool {
  if before.lapse is some(lapse) {
    return identical(after, Skill { ..before, lapse: Lapse { ..lapse, refresher: none } })
  }

  identical(after, Skill { ..before, evidence: after.evidence, expired: after.expired })
    and after.evidence.successes.is_empty()
    and after.expired == before.expired + before.evidence.successes.size
}

// Whether the maneuver has had a clean success, and none above it has had one on a later day.
pub spec fn is_practiced_last(maneuvers: [Maneuver], practiced: [Day?], id: Size) -> Bool {
  id < practiced.size and practiced[id] is some(own) and every above, last in practiced {
    if rests_on(maneuvers, above, id) and last is some(day) { day <= own }
  }
}

// The day of a maneuver's last clean success, or none if it's earned. Its successes expire from it.
pub spec fn Learner.last_counted(self, id: ManeuverId) -> Day? {
  if has_earned(@skills[id]) { none } else { @practiced[id] }
}

// That day, going by nothing but what an attempt is said to do.
pub spec fn last_counted_after(
  before: Day?,
  maneuver: Str,
  attempt: Attempt,
  effect: Effect,
) -> Day? {
  match effect {
    :counted if attempt.maneuver == maneuver => day_of(attempt.at)
    :earned if attempt.maneuver == maneuver => none
    else => before
  }
}

// If a maneuver had yet to be earned or restored, and its own last clean success is stale, one
// attempt can't do that. Only that attempt can be left counting toward it.
pub spec fn Learner.owes_nothing_to_stale_successes(
  self,
  before: Learner,
  attempt: Attempt,
  id: ManeuverId,
) -> Bool {
  (was, now) = (before.skills[id], @skills[id])
  if not can_lapse(was)
      and is_stale(before.curriculum.maneuvers[id], before.practiced[id], day_of(attempt.at)) {
    if was.stage == :lapsed and now.lapse is some(lapse) {
      lapse.refresher is none or lapse.refresher == attempt.at
    } else {
      not has_earned(now) and every success in now.evidence.successes { success == attempt }
    }
  }
}

// ---- Critical faults ----

// What a critical fault leaves of a skill that it reaches.
pub spec fn is_set_back(after: Skill, before: Skill, fault: Attempt, is_at_fault: Bool) -> Bool {
  if not is_at_fault and before.evidence.successes.is_empty() { return identical(after, before) }
  after.evidence.successes.is_empty()
    and after.setback == fault
    and after.lapse is none
    and after.failures == 0
    and after.expired == before.expired
    and after.stage == if is_at_fault { :introduced } else { :practicing }
}

pub spec fn has_lost_successes(after: Skill, before: Skill) -> Bool {
  after.evidence.successes.size < before.evidence.successes.size
}

// ---- Which attempts are taken ----

// Whether two entries differ in nothing but how their conditions are listed.
pub spec fn is_same_observation(a: Attempt, b: Attempt) -> Bool {
  (a.at, a.maneuver, a.outcome, a.help) == (b.at, b.maneuver, b.outcome, b.help)
    and every condition: Text { a.conditions.has(condition) == b.conditions.has(condition) }
}

// A new attempt at a known maneuver is taken if its conditions are known and it isn't late.
pub spec fn Learner.is_acceptable(self, attempt: Attempt) -> Bool {
  attempt.conditions.all(condition => @curriculum.conditions.has(condition))
    and (if @latest is some(latest) { latest <= attempt.at })
    and if @today is some(today) { today <= day_of(attempt.at) }
}

// ---- All that the passing days do to a learner, and all that an attempt does ----

// Whether this is what `before` should become by `day`, with no attempts.
pub spec fn Learner.has_aged_from(self, before: Learner, day: Day) -> Bool {
  maneuvers = before.curriculum.maneuvers
  @today == day
    and identical(@curriculum, before.curriculum)
    and identical(@history, before.history)
    and @latest == before.latest
    and @practiced == before.practiced
    and every id, was in before.skills {
      if can_lapse(was) and not is_kept_up(maneuvers, before.practiced, id, day) {
        is_lapsed_from(@skills[id], was)
          and @skills[id].lapse is some(lapse)
          and lapse.cause == :lack_of_practice
          and is_kept_up(maneuvers, before.practiced, id, lapse.day - 1)
          and not is_kept_up(maneuvers, before.practiced, id, lapse.day)
      } else if can_expire(was) and is_stale(maneuvers[id], before.practiced[id], day) {
        is_expired_from(@skills[id], was)
      } else {
        differs_only_in_hold(@skills[id], was)
      }
    }
}

// Whether this is what `before` should become after a new attempt at the maneuver `own`, on the
// same day.
pub spec fn Learner.follows(self, before: Learner, own: ManeuverId, attempt: Attempt) -> Bool {
  @history.get((own, attempt.at)) == attempt
    and @latest == attempt.at
    and @today == before.today
    and identical(@curriculum, before.curriculum)
    and (every id, last in before.practiced {
      @practiced[id]
        == if id == own and before.is_clean(own, attempt) { before.today } else { last }
    })
    and (every key, earlier in before.history { @history.get(key) == earlier })
    and @history.values() == before.history.values() + [attempt]
    and every id, was in before.skills {
      if attempt.outcome == :critical and rests_on(before.curriculum.maneuvers, id, own) {
        is_set_back(@skills[id], was, attempt, id == own)
      } else if id == own and has_earned(was) {
        before.is_upkeep(@skills[id], own, attempt)
      } else if id == own {
        @skills[id].evidence.successes == before.successes_after(own, attempt)
          and if @skills[id].stage == :independent {
            @skills[id].setback is none
          } else {
            @skills[id].stage == :practicing and @skills[id].setback == was.setback
          }
          and @skills[id].failures == 0
          and @skills[id].expired == was.expired
      } else if attempt.outcome != :critical
          and @skills[own].stage != before.skills[own].stage
          and has_earned(before.skills[own]) {
        differs_only_in_hold(@skills[id], was)
      } else {
        identical(@skills[id], was)
      }
    }
}

// ---- What an effect says ----

// Whether `effect` is true of how a new attempt at the maneuver `own` turned `before` into this.
// No two of the cases overlap, so only one kind of effect can be.
pub spec fn Learner.is_told_by(
  self,
  effect: Effect,
  before: Learner,
  own: ManeuverId,
  attempt: Attempt,
) -> Bool {
  was = before.skills[own]
  now = @skills[own]
  had = was.evidence.successes
  has = now.evidence.successes
  is_success = attempt.outcome == :success and not has_earned(was)
  is_failure = attempt.outcome == :failure and not has_earned(was)
  match effect {
    :counted => is_success and has == had + [attempt] and now.stage == :practicing
    :earned => is_success and has == had + [attempt] and now.stage == :independent
    :helped => is_success and has == had and attempt.help != :unaided
    :too_early => is_success and has == had and attempt.help == :unaided
    :canceled(at) =>
      is_failure and had.last() is some(lost) and had == has + [lost] and lost.at == at
    :nothing_to_cancel => is_failure and had.is_empty() and has.is_empty()
    :still_independent =>
      attempt.outcome != :critical and was.stage == :independent and now.stage == :independent
    :demoted(others) => attempt.outcome == :critical
      and others.all(name => before.curriculum.has(name))
      and every id, maneuver in before.curriculum.maneuvers {
        others.has(maneuver.name)
          == (id != own and has_lost_successes(@skills[id], before.skills[id]))
      }
    :still_on_hold => was.stage == :on_hold and now.stage == :on_hold
    :lapsed => attempt.outcome == :failure and can_lapse(was) and now.stage == :lapsed
    :still_lapsed => was.stage == :lapsed and identical(now, was)
    :refreshing =>
      was.stage == :lapsed and was.lapse?.refresher is none and now.lapse?.refresher == attempt.at
    :refresher_canceled(at) =>
      was.lapse?.refresher == at and now.stage == :lapsed and now.lapse?.refresher is none
    :restored => was.stage == :lapsed and now.stage == :independent
    :repeated => false
  }
}

// The successes that count toward a maneuver, going by nothing but what an attempt is said to do.
pub spec fn left_after(
  before: [Attempt],
  maneuver: Str,
  attempt: Attempt,
  effect: Effect,
) -> [Attempt] {
  is_own = attempt.maneuver == maneuver
  match effect {
    :counted | :earned if is_own => before + [attempt]
    :canceled(_) if is_own => before[..max(before.size - 1, 0)]
    :demoted(others) if is_own or others.has(maneuver) => []
    else => before
  }
}

// Whether expiry and then `effect` explain all that a new attempt did to a maneuver's successes.
pub spec fn Learner.is_accounted_for(
  self,
  before: Learner,
  attempt: Attempt,
  effect: Effect,
  id: ManeuverId,
) -> Bool {
  maneuver = before.curriculum.maneuvers[id]
  last = before.last_counted(id)
  had = unexpired(before.skills[id].evidence.successes, maneuver, last, day_of(attempt.at))
  has = @skills[id].evidence.successes
  has == left_after(had, maneuver.name, attempt, effect)
    and (has.is_empty()
      or @last_counted(id) == last_counted_after(last, maneuver.name, attempt, effect))
}

// ---- How independence may be won and lost, whatever the other rules say ----

// Independence is won by an unaided success at that very maneuver, or at a lapsed one beneath it
// that had it on hold.
pub spec fn Learner.is_only_won_fairly(
  self,
  before: Learner,
  attempt: Attempt,
  id: ManeuverId,
) -> Bool {
  maneuvers = before.curriculum.maneuvers
  was = before.skills[id].stage
  if was == :independent or @skills[id].stage != :independent { return true }
  (attempt.outcome, attempt.help) == (:success, :unaided) and any root, maneuver in maneuvers {
    maneuver.name == attempt.maneuver
      and if was == :on_hold {
        rests_on(maneuvers, id, root) and before.skills[root].stage == :lapsed
      } else {
        root == id
      }
  }
}

// Independence is lost to a critical fault or a lapse, in that maneuver or beneath it.
pub spec fn Learner.is_only_lost_fairly(
  self,
  before: Learner,
  attempt: Attempt,
  id: ManeuverId,
) -> Bool {
  maneuvers = before.curriculum.maneuvers
  if before.skills[id].stage != :independent or @skills[id].stage == :independent { return true }
  any root, maneuver in maneuvers {
    rests_on(maneuvers, id, root)
      and (@skills[root].stage == :lapsed
        or (maneuver.name == attempt.maneuver and attempt.outcome == :critical))
  }
}

// Nothing is earned or refreshed while a maneuver beneath it is lapsed.
pub spec fn Learner.gains_nothing_above_a_lapse(self, before: Learner, id: ManeuverId) -> Bool {
  every root, beneath in @skills {
    if beneath.stage == :lapsed and root != id and rests_on(@curriculum.maneuvers, id, root) {
      not has_gained(@skills[id], before.skills[id])
    }
  }
}

// Whether the skill has come any nearer to being earned or restored.
pub spec fn has_gained(after: Skill, before: Skill) -> Bool {
  after.evidence.successes.size > before.evidence.successes.size
    or (after.lapse?.refresher is not none and after.lapse?.refresher != before.lapse?.refresher)
    or (can_lapse(after) and not can_lapse(before))
}
