// What follows from the claims in src/learner.stet, and the lemmas that help to prove them.
part of learner

// Nobody is trusted with a maneuver while they aren't trusted with something beneath it, however
// far down that is.
pub proof fn independence_goes_all_the_way_down(
  learner: Learner,
  id: ManeuverId,
  root: ManeuverId,
) {
  require rests_on(learner.curriculum.maneuvers, id, root), learner.skills[id].stage == :independent
  decreases id
  claim root <= id and learner.skills[root].stage == :independent

  maneuvers = learner.curriculum.maneuvers
  if maneuvers[id].prerequisites.first_where(next => rests_on(maneuvers, next, root))
      is some(next) {
    independence_goes_all_the_way_down(learner, next, root)
  }
}

// A maneuver is only on hold while something beneath it is lapsed.
pub proof fn a_hold_has_a_lapse_beneath(learner: Learner, id: ManeuverId) {
  require id < learner.skills.size, learner.skills[id].stage == :on_hold
  decreases id
  claim any root, beneath in learner.skills {
    beneath.stage == :lapsed and rests_on(learner.curriculum.maneuvers, id, root)
  }

  prerequisites = learner.curriculum.maneuvers[id].prerequisites
  if prerequisites.first_where(next => learner.skills[next].stage == :on_hold) is some(next) {
    a_hold_has_a_lapse_beneath(learner, next)
  }
}

// With no further attempts, a maneuver is independent up to the day that `good_through` gives, and
// never after it. If that gives none, it stays as independent as it is.
pub proof fn good_through_is_exact(learner: Learner, id: ManeuverId, day: Day) {
  require id < learner.skills.size, if learner.today is some(today) { today <= day }
  claim (learner.as_of(day).skills[id].stage == :independent)
    == if learner.good_through()[id] is some(last) {
      day <= last
    } else {
      learner.skills[id].stage == :independent
    }

  time_only_takes_away(learner.as_of(day), learner, id, day)
}

proof fn time_only_takes_away(after: Learner, before: Learner, id: ManeuverId, day: Day) {
  require id < before.skills.size, after.has_aged_from(before, day)
  decreases id
  claim (after.skills[id].stage == :independent)
    == (before.skills[id].stage == :independent and before.lasts(id, day))

  prove every next in before.curriculum.maneuvers[id].prerequisites {
    (after.skills[next].stage == :independent)
      == (before.skills[next].stage == :independent and before.lasts(next, day))
  } by {
    time_only_takes_away(after, before, next, day)
  }
}

// Whether `before` became `morning` as the days passed, and that became `after` by the attempt.
spec fn is_step(
  after: Learner,
  morning: Learner,
  before: Learner,
  own: ManeuverId,
  attempt: Attempt,
) -> Bool {
  own < before.skills.size
    and before.curriculum.maneuvers[own].name == attempt.maneuver
    and morning.has_aged_from(before, day_of(attempt.at))
    and after.follows(morning, own, attempt)
}

// What `record` claims of each maneuver. Each part has its own lemma below.
proof fn step_is_fair(
  after: Learner,
  morning: Learner,
  before: Learner,
  own: ManeuverId,
  attempt: Attempt,
  effect: Effect,
) {
  require is_step(after, morning, before, own, attempt)
  require after.is_told_by(effect, morning, own, attempt)
  claim every id in 0..before.skills.size {
    after.is_accounted_for(before, attempt, effect, id)
      and after.owes_nothing_to_stale_successes(before, attempt, id)
      and after.is_only_won_fairly(before, attempt, id)
      and after.is_only_lost_fairly(before, attempt, id)
      and after.gains_nothing_above_a_lapse(before, id)
  } by {
    effect_accounts_for_successes(after, morning, before, own, attempt, effect, id)
    stale_successes_are_gone(after, morning, before, own, attempt, id)
    wins_are_fair(after, morning, before, own, attempt, id)
    losses_are_fair(after, morning, before, own, attempt, id)
    a_lapse_stops_gains(after, morning, before, own, attempt, id)
  }
}

proof fn effect_accounts_for_successes(
  after: Learner,
  morning: Learner,
  before: Learner,
  own: ManeuverId,
  attempt: Attempt,
  effect: Effect,
  id: ManeuverId,
) {
  require id < before.skills.size, is_step(after, morning, before, own, attempt)
  require after.is_told_by(effect, morning, own, attempt)

  spec had = before.skills[id].evidence.successes
  spec maneuver = before.curriculum.maneuvers[id]
  claim after.is_accounted_for(before, attempt, effect, id)

  prove morning.skills[id].evidence.successes
    == unexpired(had, maneuver, before.last_counted(id), day_of(attempt.at))
  prove morning.last_counted(id) == before.last_counted(id)
  prove (maneuver.name == attempt.maneuver) == (id == own)
}

proof fn stale_successes_are_gone(
  after: Learner,
  morning: Learner,
  before: Learner,
  own: ManeuverId,
  attempt: Attempt,
  id: ManeuverId,
) {
  require id < before.skills.size, is_step(after, morning, before, own, attempt)
  claim after.owes_nothing_to_stale_successes(before, attempt, id)
}

proof fn wins_are_fair(
  after: Learner,
  morning: Learner,
  before: Learner,
  own: ManeuverId,
  attempt: Attempt,
  id: ManeuverId,
) {
  require id < before.skills.size, is_step(after, morning, before, own, attempt)
  claim after.is_only_won_fairly(before, attempt, id)

  if before.skills[id].stage == :on_hold and after.skills[id].stage == :independent {
    a_hold_has_a_lapse_beneath(before, id)
    prove every root, beneath in before.skills {
      if beneath.stage == :lapsed and rests_on(before.curriculum.maneuvers, id, root) {
        root == own and (attempt.outcome, attempt.help) == (:success, :unaided)
      }
    } by {
      independence_goes_all_the_way_down(after, id, root)
      prove morning.skills[root].stage == :lapsed
    }
  } else if not can_lapse(before.skills[id]) {
    prove morning.skills[id].stage == before.skills[id].stage
  }
}

proof fn losses_are_fair(
  after: Learner,
  morning: Learner,
  before: Learner,
  own: ManeuverId,
  attempt: Attempt,
  id: ManeuverId,
) {
  require id < before.skills.size, is_step(after, morning, before, own, attempt)
  claim after.is_only_lost_fairly(before, attempt, id)

  if after.skills[id].stage == :on_hold { a_hold_has_a_lapse_beneath(after, id) }
}

proof fn a_lapse_stops_gains(
  after: Learner,
  morning: Learner,
  before: Learner,
  own: ManeuverId,
  attempt: Attempt,
  id: ManeuverId,
) {
  require id < before.skills.size, is_step(after, morning, before, own, attempt)
  claim after.gains_nothing_above_a_lapse(before, id)

  maneuvers = after.curriculum.maneuvers
  if has_gained(after.skills[id], before.skills[id]) {
    prove has_gained(after.skills[id], morning.skills[id])
    prove id == own and morning.is_clean(own, attempt)
    prove every root in 0..after.skills.size {
      if root != id and rests_on(maneuvers, id, root) { after.skills[root].stage != :lapsed }
    } by {
      if maneuvers[id].prerequisites.first_where(next => rests_on(maneuvers, next, root))
          is some(next) {
        independence_goes_all_the_way_down(morning, next, root)
      }
    }
  }
}

// Once a maneuver's prerequisites are independent, a new attempt at it is later than every critical
// fault beneath it, since they were earned back in between.
proof fn faults_are_past(learner: Learner, id: ManeuverId, now: Moment) {
  require id < learner.skills.size, not learner.history.has((id, now))
  require if learner.latest is some(latest) { latest <= now }

  spec maneuvers = learner.curriculum.maneuvers
  claim if every next in maneuvers[id].prerequisites {
    learner.skills[next].stage == :independent
  } {
    every (root, at), fault in learner.history {
      if fault.outcome == :critical and rests_on(maneuvers, id, root) { at < now }
    }
  }

  prove every skill in learner.skills {
    if skill.stage == :independent {
      skill.evidence.successes.size > 0 and skill.evidence.successes[0].at <= now
    }
  }
}

// All beneath a clean success is independent, so none of it has successes that could expire.
proof fn support_goes_all_the_way_down(learner: Learner, id: ManeuverId) {
  require id < learner.skills.size

  spec maneuvers = learner.curriculum.maneuvers
  claim every root, beneath in learner.skills {
    if has_support(learner.skills, maneuvers[id]) and root != id and rests_on(maneuvers, id, root) {
      beneath.stage == :independent
    }
  } by {
    if maneuvers[id].prerequisites.first_where(next => rests_on(maneuvers, next, root))
        is some(next) {
      independence_goes_all_the_way_down(learner, next, root)
    }
  }
}
