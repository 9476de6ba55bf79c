// What an instructor saw the learner do.

// `prompted` is help by word or gesture, and `assisted` is help with the controls.
pub type Help = unaided | prompted | assisted

pub type Outcome = success | failure

pub data Attempt {
  at: Moment,
  maneuver: Text,
  outcome: Outcome,
  help: Help,
  conditions: List<Text> = [],
}
