// What an instructor saw the learner do.

// `prompted` is help by word or gesture, and `assisted` is help with the controls.
pub type Help = unaided | prompted | assisted

// `critical` is a dangerous mistake, and `failure` is any other.
pub type Outcome = success | failure | critical

pub data Attempt {
  at: Moment,
  maneuver: Text,
  outcome: Outcome,
  help: Help,
  conditions: List<Text> = [],
}
