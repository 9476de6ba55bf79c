// Where a learner stands at one maneuver, and how an attempt at it changes that.
import ./attempt { Attempt }
import ./curriculum { Maneuver }
import ./evidence { Evidence }

pub type Stage = not_introduced | introduced | practicing | independent

pub data Skill {
  stage: Stage = :not_introduced,
  evidence: Evidence = Evidence.new(),
  setback: Attempt? = none,  // The critical fault that it has yet to recover from.
}

// What an attempt did to the learner's standing.
pub type Effect =
  | counted  // A success, which now counts.
  | earned  // A success that made the maneuver independent.
  | helped  // A success with help, which doesn't count.
  | too_early  // A success before the prerequisites were independent, which doesn't count.
  | canceled(Moment)  // A failure, which canceled the success at that time.
  | nothing_to_cancel  // A failure while no success counted.
  | still_independent  // A success or a failure at a maneuver that was already independent.
  | demoted(List<Text>)  // A critical fault, and the other maneuvers that lost successes to it.
  | repeated  // An observation that was already recorded, which changes nothing.

// The maneuver's conditions that no counted success was seen in.
pub fn Skill.missing_conditions(self, maneuver: Maneuver) -> List<Text> {
  claim every condition: Text {
    result.has(condition)
      == (maneuver.conditions.has(condition)
        and not @evidence.successes.any(success => success.conditions.has(condition)))
  }

  maneuver.conditions.filter(condition => not @evidence.covers(condition))
}

fn Skill.has_enough_evidence(self, maneuver: Maneuver) -> Bool {
  @evidence.successes.size >= maneuver.successes_needed and @missing_conditions(maneuver).is_empty()
}

pub fn Skill.introduce(edit self) {
  if @stage == :not_introduced { @stage = :introduced }
}

// `is_ready` says whether all that the maneuver builds on is independent.
pub fn Skill.succeed(edit self, maneuver: Maneuver, attempt: Attempt, is_ready: Bool) -> Effect {
  if @stage == :independent { return :still_independent }
  @stage = :practicing
  if attempt.help != :unaided { return :helped }
  if not is_ready { return :too_early }

  @evidence.add(attempt)
  if not @has_enough_evidence(maneuver) { return :counted }
  @stage = :independent
  @setback = none
  :earned
}

// An ordinary failure cancels the latest success that counts, until independence is earned.
pub fn Skill.stumble(edit self) -> Effect {
  if @stage == :independent { return :still_independent }
  @stage = :practicing
  success = @evidence.cancel_latest() else return :nothing_to_cancel
  :canceled(success.at)
}

// A critical fault at this very maneuver means that it has to be learned again from the start.
pub fn Skill.start_over(edit self, fault: Attempt) {
  self = Skill { stage: :introduced, setback: fault }
}

// A critical fault at something that this maneuver builds on costs it its successes, and with them
// its independence. Returns false if it had none to lose.
pub fn Skill.lose_support(edit self, fault: Attempt) -> Bool {
  if @evidence.successes.is_empty() { return false }
  self = Skill { stage: :practicing, setback: fault }
  true
}
