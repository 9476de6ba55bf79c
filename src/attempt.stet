// What an instructor saw the learner do.

// `prompted` is help by word or gesture, and `assisted` is help with the controls.
pub type Help = unaided | prompted | assisted

// `critical` is a dangerous mistake, and `failure` is any other.
pub type Outcome = success | failure | critical

// The time and the maneuver identify an observation, since nobody does one maneuver twice at once.
pub data Attempt {
  at: Moment,
  maneuver: Text,
  outcome: Outcome,
  help: Help,
  conditions: List<Text> = [],
}

// Whether two entries say that the same thing happened. The order of conditions means nothing.
pub fn Attempt.agrees_with(self, other: Attempt) -> Bool {
  @outcome == other.outcome
    and @help == other.help
    and @conditions.all(condition => other.conditions.has(condition))
    and other.conditions.all(condition => @conditions.has(condition))
}
