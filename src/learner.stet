// One learner's progress through a curriculum. This is the library's main module.
part learner_passes, terms/learner, lemmas/learner

import ./attempt { Attempt }
import ./curriculum { Curriculum, Maneuver, ManeuverId, rests_on }
import ./day { Day, day_of, sooner }
import ./practice { is_kept_up }
import ./skill { Effect, Lapse, Skill }

pub type Learner {
  pub readonly curriculum: Curriculum,
  pub readonly skills: List<Skill>,  // One for each maneuver, by its id.
  pub readonly history: Map<(ManeuverId, Moment), Attempt> = Map(),  // In the order recorded.
  pub readonly latest: Moment? = none,
  pub readonly today: Day? = none,  // The day that `skills` is for.

  // The day of each maneuver's last clean success. It isn't in `skills`, because a critical fault
  // mustn't take that practice away from the maneuvers beneath.
  pub readonly practiced: List<Day?>,

  // No maneuver's days run out before the end of this one, or ever if it's none. Without it, the
  // whole curriculum would be searched on each new day.
  safe_through: Day? = none,
}
  claim @skills.size == @curriculum.maneuvers.size and @practiced.size == @skills.size

  // The history files each attempt under its own maneuver and time.
  claim every (id, at), attempt in @history {
    id < @skills.size
      and attempt.maneuver == @curriculum.maneuvers[id].name
      and attempt.at == at
      and @latest is some(latest)
      and at <= latest
  }

  // Its conditions are all known, so a faithful repeat can't be refused for one of them.
  claim every _, attempt in @history {
    every condition in attempt.conditions { @curriculum.conditions.has(condition) }
  }

  // A maneuver is earned exactly when the successes that count are enough.
  claim every id, skill in @skills {
    has_earned(skill) == is_enough(skill.evidence.successes, @curriculum.maneuvers[id])
  }

  // One that's earned and isn't lapsed is independent exactly when its prerequisites are.
  claim every skill in @skills { (skill.stage == :lapsed) == (skill.lapse is not none) }
  claim every id in 0..@skills.size { is_held_rightly(@skills, @curriculum.maneuvers, id) }

  // One that isn't lapsed is within both of its limits, and no success is kept past its days.
  claim every id, skill in @skills {
    (can_lapse(skill) or skill.failures == 0)
      and if @curriculum.maneuvers[id].lapse_failures is some(limit) { skill.failures < limit }
  }

  claim every id, skill in @skills {
    if (can_lapse(skill) or can_expire(skill))
        and @curriculum.maneuvers[id].lapse_days is not none {
      @safe_through is some(safe) and is_kept_up(@curriculum.maneuvers, @practiced, id, safe)
    }
  }

  // While a maneuver has successes that could expire, nothing above it was practiced later than it.
  claim every id, skill in @skills {
    if can_expire(skill) { is_practiced_last(@curriculum.maneuvers, @practiced, id) }
  }

  claim if @safe_through is some(safe) { @today is some(today) and today <= safe }
  claim every last in @practiced {
    if last is some(day) { @today is some(today) and day <= today }
  }

  // Only an unaided success that was recorded for this maneuver counts toward it.
  claim every id, skill in @skills {
    every success in skill.evidence.successes {
      success.outcome == :success
        and success.help == :unaided
        and @history.get((id, success.at)) == success
    }
  }

  // No observation counts twice.
  claim every skill in @skills { are_in_strict_order(skill.evidence.successes) }

  // No more successes have counted than there were attempts, so the tally can't overflow.
  claim every skill in @skills {
    skill.expired + skill.evidence.successes.size <= @history.size
  }

  // Nothing counts toward a maneuver unless its prerequisites are earned.
  claim every id, skill in @skills {
    every prerequisite in @curriculum.maneuvers[id].prerequisites {
      skill.evidence.successes.is_empty() or has_earned(@skills[prerequisite])
    }
  }

  // Whatever counts is later than every critical fault in that maneuver or in one that it builds
  // on.
  claim every (root, at), fault in @history {
    every id, skill in @skills {
      if fault.outcome == :critical and rests_on(@curriculum.maneuvers, id, root) {
        every success in skill.evidence.successes { success.at > at }
      }
    }
  }

  // Only a recorded critical fault in that maneuver or beneath it is ever blamed for a setback, and
  // not once the maneuver is earned back.
  claim every id, skill in @skills {
    if skill.setback is some(fault) {
      not has_earned(skill) and fault.outcome == :critical and any root in 0..@skills.size {
        @history.get((root, fault.at)) == fault and rests_on(@curriculum.maneuvers, id, root)
      }
    }
  }

  // No method, even one that's added later, forgets or rewrites an attempt, or changes the school.
  claim every method {
    identical(@curriculum, (old self).curriculum)
      and every key, attempt in (old self).history { @history.get(key) == attempt }
  }

pub type Refusal =
  // Keeping either entry could hide a critical fault, or help that was given.
  | contradicts_earlier_entry
  // Taken now, a success from before a critical fault would pass for fresh evidence.
  | out_of_order
  // What has happened since that day can't be undone.
  | day_is_past

pub Refusal is Shown {
  fn text(self) -> LogLine {
    match self {
      :contradicts_earlier_entry =>
        "an earlier entry says something else about this maneuver at this time"
      :out_of_order => "this attempt happened before one that's already recorded"
      :day_is_past => "the learner's standings are already for a later day"
    }
  }
}

pub fn Learner.new(take curriculum: Curriculum) -> Learner {
  claim identical(result.curriculum, old curriculum)
  claim result.history.is_empty() and result.latest is none and result.today is none
  claim every last in result.practiced { last is none }
  claim every skill in result.skills {
    skill.stage == :not_introduced
      and skill.evidence.successes.is_empty()
      and skill.setback is none
      and skill.expired == 0
  }

  count = curriculum.maneuvers.size
  Learner { skills: List.filled(count, Skill {}), practiced: List.filled(count, none), curriculum }
}

// Notes that the maneuver was explained or shown. An attempt at it introduces it too.
pub fn Learner.introduce(edit self, maneuver: Str) {
  claim identical(self, Learner { ..old self, skills: @skills })
  claim succeeds == @curriculum.maneuvers.any(known => known.name == maneuver)
  claim every id, was in old @skills {
    if @curriculum.maneuvers[id].name == maneuver and was.stage == :not_introduced {
      identical(@skills[id], Skill { ..was, stage: :introduced })
    } else {
      identical(@skills[id], was)
    }
  }

  @skills[@curriculum.id_of(maneuver)].introduce()
}

// Records an attempt, and says what it did. Attempts have to come in the order that they happened,
// apart from repeats. One that's refused changes nothing.
pub fn Learner.record(edit self, attempt: Attempt) -> Effect {
  spec before = old self
  spec maneuvers = before.curriculum.maneuvers
  claim identical(@curriculum, before.curriculum)

  // A refusal or a repeat changes nothing.
  claim if fails or result == :repeated { identical(self, before) }
  claim if succeeds {
    any maneuver in maneuvers { maneuver.name == attempt.maneuver }
  }

  // An observation that's in the history is never taken again. It's ignored if it says the same,
  // and refused if it differs in anything.
  claim every own, maneuver in maneuvers {
    if maneuver.name == attempt.maneuver
        and before.history.get((own, attempt.at)) is some(earlier) {
      if is_same_observation(earlier, attempt) { succeeds and result == :repeated } else { fails }
    }
  }

  // A new one first lets the days pass. It then changes just what `follows` says, and the effect
  // that's returned is what happened.
  claim every own, maneuver in maneuvers {
    if maneuver.name == attempt.maneuver and not before.history.has((own, attempt.at)) {
      succeeds == before.is_acceptable(attempt)
        and if succeeds {
          result != :repeated
            and @follows(before.as_of(day_of(attempt.at)), own, attempt)
            and @is_told_by(result, before.as_of(day_of(attempt.at)), own, attempt)
        }
    }
  }

  // The days that pass cost only the successes that expire, and undo no introduction.
  claim every id in 0..maneuvers.size {
    if succeeds and result != :repeated { @is_accounted_for(before, attempt, result, id) }
  }

  claim every id, was in before.skills {
    was.stage == :not_introduced or @skills[id].stage != :not_introduced
  }

  // Whatever the other rules say, a learner is only ever trusted with more for an unaided success,
  // and with less for a dangerous mistake or a lapse. Nothing moves up above a lapsed maneuver.
  claim every id in 0..maneuvers.size { @is_only_won_fairly(before, attempt, id) }
  claim every id in 0..maneuvers.size { @is_only_lost_fairly(before, attempt, id) }
  claim every id in 0..maneuvers.size { @gains_nothing_above_a_lapse(before, id) }

  // After a gap of more than a maneuver's `lapse_days`, nothing from before it helps to earn or
  // restore that maneuver.
  claim every id in 0..maneuvers.size {
    if succeeds and result != :repeated { @owes_nothing_to_stale_successes(before, attempt, id) }
  }

  id = @curriculum.id_of(attempt.maneuver)
  @curriculum.check_conditions(attempt.conditions)

  if @history.get((id, attempt.at)) is some(earlier) {
    if not earlier.agrees_with(attempt) { fail Refusal.contradicts_earlier_entry }
    return :repeated
  }

  if @latest is some(latest) and attempt.at < latest { fail Refusal.out_of_order }

  @advance_to(day_of(attempt.at))
  spec morning = self
  effect = @apply(id, attempt)
  proof step_is_fair(self, morning, before, id, attempt, effect)
  effect
}

// The learner as they stand at the end of `day`, if they make no further attempts. The caller's own
// Learner is left as it was, so it can still take attempts from before that day.
pub fn Learner.as_of(take self, day: Day) -> Learner {
  claim fails == ((old self).today is some(today) and day < today)
  claim if succeeds { result.has_aged_from(old self, day) }

  var later = self
  later.advance_to(day)
  later
}

pub fn Learner.skill(self, maneuver: Str) -> Skill {
  claim succeeds == @curriculum.maneuvers.any(known => known.name == maneuver)
  claim every id, known in @curriculum.maneuvers {
    if succeeds and known.name == maneuver { identical(result, @skills[id]) }
  }

  @skills[@curriculum.id_of(maneuver)]
}

// The names of the maneuvers that the learner can do without help.
pub fn Learner.independent_maneuvers(self) -> List<Text> {
  claim every id, maneuver in @curriculum.maneuvers {
    result.has(maneuver.name) == (@skills[id].stage == :independent)
  }

  claim every name in result { @curriculum.has(name) }

  var names = List<Text>()
  for id, skill in @skills {
    // Said here because the search for it is slow otherwise.
    invariant every name in names {
      any done in 0..id {
        @curriculum.maneuvers[done].name == name and @skills[done].stage == :independent
      }
    }

    if skill.stage == :independent { names.push(@curriculum.maneuvers[id].name) }
  }

  names
}

// The maneuver's direct prerequisites that aren't independent.
pub fn Learner.waiting_for(self, id: ManeuverId) -> List<ManeuverId> {
  claim every other: ManeuverId {
    result.has(other)
      == (@curriculum.maneuvers[id].prerequisites.has(other)
        and @skills[other].stage != :independent)
  }

  @curriculum.maneuvers[id].prerequisites.filter(other => @skills[other].stage != :independent)
}

// For each maneuver, by its id, the last day on which it will be independent if there are no
// further attempts. That's none if it isn't independent, or if no limit on days applies to it.
pub fn Learner.good_through(self) -> List<Day?> {
  spec maneuvers = @curriculum.maneuvers
  claim result.size == @skills.size
  claim every id, found in result {
    if found is some(last) {
      @skills[id].stage == :independent
        and @lasts(id, last)
        and not @lasts(id, last + 1)
        and @today is some(today)
        and today <= last
    } else {
      @skills[id].stage != :independent or every root, maneuver in maneuvers {
        if rests_on(maneuvers, id, root) { maneuver.lapse_days is none }
      }
    }
  }

  prove every id, skill in @skills {
    every root, beneath in @skills {
      if skill.stage == :independent and rests_on(maneuvers, id, root) {
        beneath.stage == :independent
      }
    }
  } by {
    independence_goes_all_the_way_down(self, id, root)
  }

  var days = practice.earliest_deadlines(@curriculum, @practiced)
  for id, skill in @skills {
    if skill.stage != :independent { days[id] = none }
  }

  days
}

// Lapses each maneuver whose days have run out by the start of `day`, or expires its successes.
fn Learner.advance_to(edit self, day: Day) {
  claim fails == (old @today is some(today) and day < today)
  claim if fails { identical(self, old self) } else { @has_aged_from(old self, day) }

  if @today is some(today) and day < today { fail Refusal.day_is_past }
  @today = day
  if day <= (@safe_through else day) { return }

  // Successes expire by their maneuver's own last clean success, but the same deadlines serve,
  // since nothing above a maneuver has a clean success while it's still to be earned or restored.
  deadlines = practice.deadlines(@curriculum, @practiced)
  @safe_through = lapse_or_expire_overdue(edit @skills, deadlines, day)
  update_holds(edit @skills, @curriculum, first: 0)
}

// Takes a new attempt at the maneuver `id`, which `record` has accepted, on the attempt's own day.
fn Learner.apply(edit self, id: ManeuverId, attempt: Attempt) -> Effect {
  proved require id < @skills.size and @curriculum.maneuvers[id].name == attempt.maneuver
  proved require not @history.has((id, attempt.at)) and @is_acceptable(attempt)
  proved require @today == day_of(attempt.at)
  claim @follows(old self, id, attempt)
  claim @is_told_by(result, old self, id, attempt)

  is_clean = @is_clean_success(id, attempt)

  // A success that's about to count can't tie with a fault at or beneath its maneuver.
  proof faults_are_past(self, id, attempt.at)
  proof support_goes_all_the_way_down(self, id)
  @history[(id, attempt.at)] = attempt
  @latest = attempt.at

  // A clean success keeps up its maneuver, and `practice.deadlines` passes its day down to all that
  // are beneath it.
  if is_clean {
    today = day_of(attempt.at)
    @practiced[id] = today
    if @curriculum.maneuvers[id].lapse_days is some(limit) {
      @safe_through = sooner(today + limit, @safe_through)
    }
  }

  effect: Effect = match attempt.outcome {
    :success => @skills[id].succeed(@curriculum.maneuvers[id], attempt, is_clean)
    :failure => @skills[id].stumble(@curriculum.maneuvers[id], attempt)
    :critical => :demoted(demote(edit @skills, @curriculum, id, attempt))
  }

  if effect is :lapsed | :restored { update_holds(edit @skills, @curriculum, first: id + 1) }

  // Said here because the search for it is slow otherwise.
  prove every other, skill in @skills {
    every success in skill.evidence.successes {
      (old @skills)[other].evidence.successes.has(success)
        or (other == id and success == attempt and is_clean)
    }
  }

  effect
}

// A success is clean if it's unaided, and all the maneuver's prerequisites are already independent.
fn Learner.is_clean_success(self, id: ManeuverId, attempt: Attempt) -> Bool {
  claim result == @is_clean(id, attempt)

  attempt.outcome == :success and attempt.help == :unaided and @waiting_for(id).is_empty()
}
