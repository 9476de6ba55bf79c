// One learner's progress through a curriculum. This is the library's main module.
import ./attempt { Attempt }
import ./curriculum { Curriculum, ManeuverId }
import ./skill { Effect, Skill }

pub type Learner {
  pub readonly curriculum: Curriculum,
  pub readonly skills: List<Skill>,  // One for each maneuver, by its id.
  pub readonly history: Map<(ManeuverId, Moment), Attempt> = Map(),  // In the order recorded.
  pub readonly latest: Moment? = none,
}
  claim @skills.size == @curriculum.maneuvers.size

pub type Refusal =
  // Keeping either entry could hide a critical fault, or help that was given.
  | contradicts_earlier_entry
  // Taken now, a success from before a critical fault would pass for fresh evidence.
  | out_of_order

pub Refusal is Shown {
  fn text(self) -> LogLine {
    match self {
      :contradicts_earlier_entry =>
        "an earlier entry says something else about this maneuver at this time"
      :out_of_order => "this attempt happened before one that's already recorded"
    }
  }
}

pub fn Learner.new(take curriculum: Curriculum) -> Learner {
  Learner { skills: List.filled(curriculum.maneuvers.size, Skill {}), curriculum }
}

pub fn Learner.skill(self, maneuver: Str) -> Skill { @skills[@curriculum.id_of(maneuver)] }

// The names of the maneuvers that the learner can do without help.
pub fn Learner.independent_maneuvers(self) -> List<Text> {
  var names = List<Text>()
  for id, skill in @skills {
    if skill.stage == :independent { names.push(@curriculum.maneuvers[id].name) }
  }

  names
}

// The maneuver's direct prerequisites that aren't independent yet.
pub fn Learner.waiting_for(self, id: ManeuverId) -> List<ManeuverId> {
  @curriculum.maneuvers[id].prerequisites.filter(other => @skills[other].stage != :independent)
}

// Notes that the maneuver was explained or shown. An attempt at it introduces it too.
pub fn Learner.introduce(edit self, maneuver: Str) {
  @skills[@curriculum.id_of(maneuver)].introduce()
}

// Records an attempt, and says what it did. Attempts have to come in the order that they happened,
// apart from repeats. One that's refused changes nothing.
pub fn Learner.record(edit self, attempt: Attempt) -> Effect {
  id = @curriculum.id_of(attempt.maneuver)
  @curriculum.check_conditions(attempt.conditions)

  if @history.get((id, attempt.at)) is some(earlier) {
    if not earlier.agrees_with(attempt) { fail Refusal.contradicts_earlier_entry }
    return :repeated
  }

  if @latest is some(latest) and attempt.at < latest { fail Refusal.out_of_order }
  @history[(id, attempt.at)] = attempt
  @latest = attempt.at

  is_ready = @waiting_for(id).is_empty()
  match attempt.outcome {
    :success => @skills[id].succeed(@curriculum.maneuvers[id], attempt, is_ready)
    :failure => @skills[id].stumble()
    :critical => :demoted(demote(edit @skills, @curriculum, id, attempt))
  }
}

// Sets back `root` and all that builds on it, and returns the names of the others that it cost.
fn demote(
  edit skills: [Skill],
  curriculum: Curriculum,
  root: ManeuverId,
  fault: Attempt,
) -> List<Text> {
  var names = List<Text>()
  for id, is_resting in curriculum.resting_on(root) {
    if id == root {
      skills[id].start_over(fault)
    } else if is_resting and skills[id].lose_support(fault) {
      names.push(curriculum.maneuvers[id].name)
    }
  }

  names
}
