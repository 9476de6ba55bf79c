// Where a learner stands at one maneuver, and how an attempt at it changes that.
import ./attempt { Attempt }
import ./curriculum { Maneuver }
import ./day { Day, day_of }
import ./evidence { Evidence }

pub type Stage =
  | not_introduced
  | introduced
  | practicing
  | independent
  | lapsed   // Earned, but it has met one of its limits since.
  | on_hold  // Earned, but something beneath it is lapsed.

pub fn Stage.is_earned(self) -> Bool { self is :independent | :lapsed | :on_hold }

pub type Cause = lack_of_practice | failures

pub data Lapse {
  day: Day,
  cause: Cause,
  refresher: Moment? = none,  // The first of the two clean successes that restore the maneuver.
}

pub data Skill {
  stage: Stage = :not_introduced,
  evidence: Evidence = Evidence.new(),
  setback: Attempt? = none,  // The critical fault that it has yet to recover from.
  failures: Size = 0,        // Those that count toward the maneuver's `lapse_failures`.
  lapse: Lapse? = none,
  expired: Size = 0,  // How many successes toward earning it have ever expired.
}

// What an attempt did to the learner's standing.
pub type Effect =
  | counted  // A success, which now counts.
  | earned  // A success that made the maneuver independent.
  | helped  // A success with help, which doesn't count.
  | too_early  // A success before the prerequisites were independent, which doesn't count.
  | canceled(Moment)  // A failure, which canceled the success at that time.
  | nothing_to_cancel  // A failure while no success counted.
  | still_independent  // A success or a failure at a maneuver that was already independent.
  | still_on_hold  // A success or a failure at a maneuver that stays on hold.
  | lapsed  // A failure that met the maneuver's limit.
  | still_lapsed  // A success or a failure that does nothing to a lapsed maneuver.
  | refreshing  // A success, which is the first toward restoring a lapsed maneuver.
  | refresher_canceled(Moment)  // A failure, which canceled the refresher success at that time.
  | restored  // A success that made a lapsed maneuver independent again.
  | demoted(List<Text>)  // A critical fault, and the other maneuvers that lost successes to it.
  | repeated  // An observation that was already recorded, which changes nothing.

// The maneuver's conditions that no counted success was seen in.
pub fn Skill.missing_conditions(self, maneuver: Maneuver) -> List<Text> {
  claim every condition: Text {
    result.has(condition)
      == (maneuver.conditions.has(condition)
        and not @evidence.successes.any(success => success.conditions.has(condition)))
  }

  maneuver.conditions.filter(condition => not @evidence.covers(condition))
}

fn Skill.has_enough_evidence(self, maneuver: Maneuver) -> Bool {
  @evidence.successes.size >= maneuver.successes_needed and @missing_conditions(maneuver).is_empty()
}

pub fn Skill.introduce(edit self) {
  if @stage == :not_introduced { @stage = :introduced }
}

// A clean success counts toward earning the maneuver. After that, it goes toward restoring it if
// it's lapsed, and otherwise clears its failures. `Learner.is_clean_success` says which are clean.
pub fn Skill.succeed(edit self, maneuver: Maneuver, attempt: Attempt, is_clean: Bool) -> Effect {
  if @stage.is_earned() {
    if not is_clean { return unchanged(@stage) }
    if @lapse is some(lapse) { return @refresh(lapse, attempt) }
    @failures = 0
    return :still_independent
  }

  @stage = :practicing
  if not is_clean {
    return if attempt.help == :unaided { :too_early } else { :helped }
  }

  @evidence.add(attempt)
  if not @has_enough_evidence(maneuver) { return :counted }
  @stage = :independent
  @setback = none
  :earned
}

// The first clean success at a lapsed maneuver is kept as a refresher, and the second restores it.
fn Skill.refresh(edit self, lapse: Lapse, success: Attempt) -> Effect {
  if lapse.refresher is none {
    @lapse = Lapse { ..lapse, refresher: success.at }
    return :refreshing
  }

  @stage = :independent
  @lapse = none
  :restored
}

// An ordinary failure cancels the latest success that counts, until independence is earned. After
// that, it counts toward a lapse, or cancels a refresher success.
pub fn Skill.stumble(edit self, maneuver: Maneuver, attempt: Attempt) -> Effect {
  if edit @lapse is some(lapse) {
    refresher = lapse.refresher.take() else return :still_lapsed
    return :refresher_canceled(refresher)
  }

  if @stage.is_earned() {
    limit = maneuver.lapse_failures else return unchanged(@stage)
    @failures += 1
    if @failures < limit { return unchanged(@stage) }
    @lapse_on(day_of(attempt.at), :failures)
    return :lapsed
  }

  @stage = :practicing
  success = @evidence.cancel_latest() else return :nothing_to_cancel
  :canceled(success.at)
}

// The maneuver's days ran out at the start of `day`. That lapses it, or else costs it the successes
// toward restoring or earning it.
pub fn Skill.lapse_or_expire(edit self, day: Day) {
  if @stage is :independent | :on_hold {
    @lapse_on(day, :lack_of_practice)
  } else if edit @lapse is some(lapse) {
    lapse.refresher = none
  } else if not @evidence.successes.is_empty() {
    @expired += @evidence.successes.size
    @evidence = Evidence.new()
  }
}

// The effect of an attempt that leaves an earned maneuver at its stage.
table unchanged(stage: Stage) -> Effect {
  :lapsed  => :still_lapsed
  :on_hold => :still_on_hold
  else     => :still_independent
}

fn Skill.lapse_on(edit self, day: Day, cause: Cause) {
  @stage = :lapsed
  @failures = 0
  @lapse = Lapse { day, cause }
}

// A critical fault at this very maneuver means that it has to be learned again from the start.
pub fn Skill.start_over(edit self, fault: Attempt) {
  self = Skill { stage: :introduced, setback: fault, expired: @expired }
}

// A critical fault at something that this maneuver builds on costs it its successes, and with them
// its independence or its lapse. Returns false if it had none to lose.
pub fn Skill.lose_support(edit self, fault: Attempt) -> Bool {
  if @evidence.successes.is_empty() { return false }
  self = Skill { stage: :practicing, setback: fault, expired: @expired }
  true
}
