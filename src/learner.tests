import ./attempt { Help, Outcome }
import ./skill { Lapse, Stage }

fn new_learner() -> Learner {
  var school = Curriculum.new(["dark", "traffic", "rain"])
  school.add("clutch", 2)
  school.add("mirrors", 2)
  school.add("hill-start", 2, builds_on: ["clutch"])
  school.add("junction", 2, builds_on: ["clutch", "mirrors"])
  school.add("roundabout", 2, builds_on: ["junction"])
  school.add("steering", 3, seen_in: ["dark", "traffic"])
  Learner.new(school)
}

fn minute(count: Int) -> Moment { Moment.epoch() + 1m * count }

fn seen(
  at: Int,
  maneuver: Str,
  outcome: Outcome = :success,
  help: Help = :unaided,
  conditions: [Text] = [],
) -> Attempt {
  Attempt { at: minute(at), maneuver, outcome, help, conditions }
}

fn Learner.stage(self, maneuver: Str) -> Stage { @skill(maneuver).stage }

fn Learner.earn(edit self, maneuver: Str, from: Int) {
  expect @record(seen(from, maneuver)) == :counted
  expect @record(seen(from + 1, maneuver)) == :earned
}

test "a maneuver goes from introduced through practicing to independent" {
  var learner = new_learner()
  expect learner.stage("clutch") == :not_introduced
  learner.introduce("clutch")
  expect learner.stage("clutch") == :introduced
  expect learner.record(seen(1, "clutch")) == :counted
  expect learner.stage("clutch") == :practicing
  expect learner.record(seen(2, "clutch")) == :earned
  learner.introduce("clutch")
  expect learner.stage("clutch") == :independent
}

test "a success with help never counts" {
  var learner = new_learner()
  help = each(Help.prompted, Help.assisted)
  for at in 0..5 {
    expect learner.record(seen(at, "clutch", help: help)) == :helped
  }

  expect learner.skill("clutch") == Skill { stage: :practicing }
}

test "the successes that count have to cover the conditions between them" {
  var learner = new_learner()
  for at in 0..4 {
    expect learner.record(seen(at, "steering", conditions: ["traffic", "rain"])) == :counted
  }

  expect learner.record(seen(4, "steering", help: :prompted, conditions: ["dark"])) == :helped
  expect learner.record(seen(5, "steering", conditions: ["dark"])) == :earned
}

test "covering the conditions doesn't replace the number of successes" {
  var learner = new_learner()
  expect learner.record(seen(1, "steering", conditions: ["dark", "traffic"])) == :counted
  learner.earn("steering", from: 2)
}

test "successes only count once every prerequisite is independent" {
  var learner = new_learner()
  learner.earn("clutch", from: 0)
  for at in 2..6 { expect learner.record(seen(at, "junction")) == :too_early }
  learner.earn("mirrors", from: 6)
  expect learner.skill("junction") == Skill { stage: :practicing }
  learner.earn("junction", from: 8)
}

test "a failure cancels the latest success and its conditions, with or without help" {
  var learner = new_learner()
  help = each(Help.all)
  expect learner.record(seen(0, "steering", :failure, help)) == :nothing_to_cancel
  expect learner.record(seen(1, "steering", conditions: ["traffic"])) == :counted
  expect learner.record(seen(2, "steering", conditions: ["dark"])) == :counted
  expect learner.record(seen(3, "steering", :failure, help)) == :canceled(minute(2))
  for at in 4..7 { expect learner.record(seen(at, "steering")) == :counted }
  expect learner.record(seen(7, "steering", conditions: ["dark"])) == :earned
}

test "without lapse-failures, an ordinary failure doesn't take independence away" {
  var learner = new_learner()
  learner.earn("clutch", from: 0)
  before = learner.skills
  for at in 2..6 {
    expect learner.record(seen(at, "clutch", :failure)) == :still_independent
  }

  expect learner.skills == before
}

test "an unknown maneuver or condition is refused" {
  var learner = new_learner()
  expect learner.introduce("drift") fails curriculum.Problem.unknown_maneuver("drift")
  expect learner.record(seen(1, "drift")) fails curriculum.Problem.unknown_maneuver("drift")
  expect learner.record(seen(1, "clutch", conditions: [
    "fog",
  ])) fails curriculum.Problem.unknown_condition("fog")
  expect learner.skills == new_learner().skills
}

// A learner who is independent at all but steering, by minute 10.
fn advanced_learner() -> Learner {
  var learner = new_learner()
  for at, name in ["clutch", "mirrors", "hill-start", "junction", "roundabout"] {
    learner.earn(name, from: at * 2)
  }

  expect learner.record(seen(10, "steering")) == :counted
  learner
}

test "a critical fault demotes its maneuver and all that build on it, and nothing else" {
  var learner = advanced_learner()
  fault = seen(11, "mirrors", :critical, each(Help.all))
  expect learner.record(fault) == :demoted(["junction", "roundabout"])
  expect learner.skill("mirrors") == Skill { stage: :introduced, setback: fault }
  for name in ["junction", "roundabout"] {
    expect learner.skill(name) == Skill { stage: :practicing, setback: fault }
  }

  for name in ["clutch", "hill-start", "steering"] {
    expect learner.skill(name) == advanced_learner().skill(name)
  }
}

test "a critical fault leaves its maneuver's prerequisites alone" {
  var learner = advanced_learner()
  expect learner.record(seen(11, "junction", :critical)) == :demoted(["roundabout"])
  expect learner.stage("clutch") == :independent and learner.stage("mirrors") == :independent
}

test "each demoted maneuver has to be earned back, in order and with fresh successes" {
  var learner = advanced_learner()
  _ = learner.record(seen(11, "mirrors", :critical))
  expect learner.record(seen(12, "junction")) == :too_early
  learner.earn("mirrors", from: 13)
  expect learner.stage("junction") == :practicing
  expect learner.record(seen(15, "roundabout")) == :too_early
  learner.earn("junction", from: 16)
  learner.earn("roundabout", from: 18)
  expect learner.skills.all(skill => skill.setback is none)
}

test "a critical fault wipes out successes that hadn't led to independence yet" {
  var learner = new_learner()
  learner.earn("clutch", from: 0)
  expect learner.record(seen(2, "hill-start")) == :counted
  expect learner.record(seen(3, "clutch", :critical)) == :demoted(["hill-start"])
  learner.earn("clutch", from: 4)
  learner.earn("hill-start", from: 6)
}

test "a critical fault doesn't move a maneuver that hasn't been tried up to practicing" {
  var learner = new_learner()
  learner.introduce("junction")
  expect learner.record(seen(1, "clutch", :critical)) == :demoted([])
  expect learner.skill("junction") == Skill { stage: :introduced }
  expect learner.skill("roundabout") == Skill { stage: :not_introduced }
}

test "an observation that's entered twice counts once, however its conditions are listed" {
  var learner = new_learner()
  expect learner.record(seen(1, "clutch", conditions: ["dark", "rain"])) == :counted
  before = learner.skills
  expect learner.record(seen(1, "clutch", conditions: ["dark", "rain"])) == :repeated
  expect learner.record(seen(1, "clutch", conditions: ["rain", "dark", "rain"])) == :repeated
  expect learner.skills == before
}

test "entering old successes again doesn't earn a demoted maneuver back" {
  var learner = new_learner()
  learner.earn("clutch", from: 0)
  _ = learner.record(seen(2, "clutch", :critical))
  for at in 0..2 { expect learner.record(seen(at, "clutch")) == :repeated }
  expect learner.stage("clutch") == :introduced
}

test "a failure or a critical fault that's entered twice costs once" {
  var learner = new_learner()
  mistake = seen(0, "clutch", each(Outcome.failure, Outcome.critical))
  _ = learner.record(mistake)
  expect learner.record(seen(1, "clutch")) == :counted
  expect learner.record(mistake) == :repeated
  expect learner.record(seen(2, "clutch")) == :earned
}

test "two entries that disagree about one observation are refused" {
  var learner = new_learner()
  _ = learner.record(seen(1, "clutch", conditions: ["dark"]))
  other = each(
    seen(1, "clutch", :critical, conditions: ["dark"]),
    seen(1, "clutch", help: :prompted, conditions: ["dark"]),
    seen(1, "clutch", conditions: ["dark", "rain"]),
    seen(1, "clutch"),
  )
  before = learner
  expect learner.record(other) fails Refusal.contradicts_earlier_entry
  expect learner.skills == before.skills and learner.history == before.history
}

test "a success from before a critical fault can't be entered after it" {
  var learner = new_learner()
  _ = learner.record(seen(5, "clutch", :critical))
  expect learner.record(seen(4, "clutch")) fails Refusal.out_of_order
  expect learner.history.size == 1
}

test "different maneuvers can be seen at the same time" {
  var learner = new_learner()
  expect learner.record(seen(1, "clutch")) == :counted
  expect learner.record(seen(1, "mirrors")) == :counted
}

// A learner who has earned mirrors, junction, roundabout and parking by minute 8, and is halfway to
// merging.
fn lapsing_learner() -> Learner {
  var school = Curriculum.new(["dark"])
  school.add("mirrors", 2, lapse_failures: 2)
  school.add("junction", 2, builds_on: ["mirrors"], lapse_failures: 3)
  school.add("roundabout", 2, builds_on: ["junction"])
  school.add("parking", 2)
  school.add("merging", 2, builds_on: ["mirrors"], lapse_failures: 1)

  var learner = Learner.new(school)
  for at, name in ["mirrors", "junction", "roundabout", "parking"] {
    learner.earn(name, from: at * 2)
  }

  expect learner.record(seen(8, "merging")) == :counted
  learner
}

fn Learner.stages(self) -> List<Stage> { @skills.map(skill => skill.stage) }

fn Learner.lapse_mirrors(edit self, from: Int) {
  expect @record(seen(from, "mirrors", :failure, :assisted)) == :still_independent
  expect @record(seen(from + 1, "mirrors", :failure)) == :lapsed
}

test "too many failures lapse a maneuver, and put the earned ones above it on hold" {
  var learner = lapsing_learner()
  learner.lapse_mirrors(from: 10)
  expect learner.stages() == [:lapsed, :on_hold, :on_hold, :independent, :practicing]
  expect learner.independent_maneuvers() == ["parking"]
  expect learner.record(seen(12, "merging")) == :too_early
  expect learner.skill("merging") == lapsing_learner().skill("merging")
}

test "only a maneuver's own clean success starts its failures again" {
  var learner = lapsing_learner()
  expect learner.record(seen(10, "mirrors", :failure)) == :still_independent
  expect learner.record(seen(11, "mirrors")) == :still_independent
  expect learner.record(seen(12, "mirrors", :failure)) == :still_independent
  expect learner.record(seen(12, "mirrors", :failure)) == :repeated
  expect learner.record(seen(13, "mirrors", help: :prompted)) == :still_independent
  expect learner.record(seen(14, "junction")) == :still_independent
  expect learner.record(seen(15, "mirrors", :failure)) == :lapsed
}

test "a maneuver that isn't earned can't lapse" {
  var learner = lapsing_learner()
  expect learner.record(seen(10, "merging", :failure)) == :canceled(minute(8))
  expect learner.record(seen(11, "merging", :failure)) == :nothing_to_cancel
  learner.earn("merging", from: 12)
}

test "failures go on counting while a maneuver is on hold, and its successes aren't clean" {
  var learner = lapsing_learner()
  expect learner.record(seen(9, "junction", :failure)) == :still_independent
  learner.lapse_mirrors(from: 10)
  expect learner.record(seen(12, "junction", :failure)) == :still_on_hold
  expect learner.record(seen(13, "junction")) == :still_on_hold
  expect learner.record(seen(14, "junction", :failure)) == :lapsed
  expect learner.stages() == [:lapsed, :lapsed, :on_hold, :independent, :practicing]
}

test "a critical fault treats what's lapsed or on hold as if it were independent" {
  var learner = lapsing_learner(), unlapsed = lapsing_learner()
  learner.lapse_mirrors(from: 10)
  expect learner.record(seen(12, "mirrors")) == :refreshing
  fault = seen(13, "mirrors", :critical)
  expect learner.record(fault) == unlapsed.record(fault)
  expect learner.skills == unlapsed.skills
  learner.earn("mirrors", from: 14)
}

test "two clean successes restore a lapsed maneuver, and those on hold return with it" {
  var learner = lapsing_learner()
  learner.lapse_mirrors(from: 10)
  expect learner.record(seen(12, "mirrors")) == :refreshing
  expect learner.record(seen(12, "mirrors")) == :repeated
  expect learner.record(seen(13, "mirrors", help: :prompted)) == :still_lapsed
  expect learner.record(seen(14, "mirrors")) == :restored
  expect learner.skills == lapsing_learner().skills
  expect learner.record(seen(15, "merging")) == :earned
}

test "a failure between two refresher successes cancels the first" {
  var learner = lapsing_learner()
  learner.lapse_mirrors(from: 10)
  expect learner.record(seen(12, "mirrors")) == :refreshing
  expect learner.record(seen(13, "mirrors", :failure, each(Help.all)))
    == :refresher_canceled(minute(12))
  expect learner.record(seen(14, "mirrors", :failure)) == :still_lapsed
  expect learner.record(seen(15, "mirrors")) == :refreshing
  expect learner.record(seen(16, "mirrors")) == :restored
}

test "a lapsed maneuver can't be refreshed while one beneath it is lapsed" {
  var learner = lapsing_learner()
  for at in 10..13 { _ = learner.record(seen(at, "junction", :failure)) }
  expect learner.record(seen(13, "junction")) == :refreshing
  learner.lapse_mirrors(from: 14)
  expect learner.record(seen(16, "junction")) == :still_lapsed

  for at in 17..19 { _ = learner.record(seen(at, "mirrors")) }
  expect learner.stages() == [:independent, :lapsed, :on_hold, :independent, :practicing]
  expect learner.record(seen(19, "junction")) == :restored
  expect learner.skills == lapsing_learner().skills
}

const minutes_per_day = 1440

test "asking about a later day leaves the learner open to attempts from before it" {
  var learner = new_learner()
  expect learner.record(seen(0, "clutch")) == :counted
  var later = learner.as_of(5)
  expect later.record(seen(minutes_per_day, "clutch")) fails Refusal.day_is_past
  expect learner.record(seen(minutes_per_day, "clutch")) == :earned
}

test "there are no standings for a day before the latest attempt" {
  var learner = new_learner()
  learner.earn("clutch", from: minutes_per_day - 1)
  expect learner.as_of(0) fails Refusal.day_is_past
  expect learner.as_of(1).skills == learner.skills
}

// A learner who earned mirrors and junction on day 0.
fn aging_learner() -> Learner {
  var school = Curriculum.new([])
  school.add("mirrors", 2, lapse_days: 10, lapse_failures: 1)
  school.add("junction", 2, builds_on: ["mirrors"], lapse_days: 20)
  school.add("roundabout", 2, builds_on: ["junction"])

  var learner = Learner.new(school)
  learner.earn("mirrors", from: 0)
  learner.earn("junction", from: 2)
  learner
}

test "a maneuver lapses on the day after its limit, even while it's on hold" {
  learner = aging_learner()
  expect learner.as_of(10).stages() == [:independent, :independent, :not_introduced]
  expect learner.as_of(each(11, 20)).stages() == [:lapsed, :on_hold, :not_introduced]
  expect learner.as_of(each(21, 5000)).skills.map(skill => skill.lapse?.day) == [11, 21, none]
}

test "a clean success keeps up all that's beneath it, whatever becomes of that success" {
  var learner = aging_learner()
  expect learner.record(seen(11 * minutes_per_day - 1, "roundabout")) == :counted
  _ = learner.record(
    seen(12 * minutes_per_day, "roundabout", each(Outcome.failure, Outcome.critical))
  )
  expect learner.as_of(99).skills.map(skill => skill.lapse?.day) == [21, 31, none]
}

test "a success with help, or at a maneuver beneath, keeps nothing up" {
  var learner = aging_learner()
  _ = learner.record(seen(5 * minutes_per_day, "mirrors"))
  _ = learner.record(seen(6 * minutes_per_day, "junction", help: :prompted))
  expect learner.as_of(99).skills.map(skill => skill.lapse?.day) == [16, 21, none]
}

test "a maneuver lapses by whichever limit it meets first" {
  var early = aging_learner(), late = aging_learner()
  expect early.record(seen(11 * minutes_per_day - 1, "mirrors", :failure)) == :lapsed
  expect early.as_of(99).skill("mirrors").lapse == Lapse { day: 10, cause: :failures }
  expect late.record(seen(11 * minutes_per_day, "mirrors", :failure)) == :still_lapsed
  expect late.as_of(99).skill("mirrors").lapse == Lapse { day: 11, cause: :lack_of_practice }
}

test "a refresher success expires, and the days start again from the one that restores" {
  var learner = aging_learner()
  expect learner.record(seen(11 * minutes_per_day, "mirrors")) == :refreshing
  expect learner.as_of(21).skill("mirrors") == learner.skill("mirrors")
  expect learner.as_of(22).skill("mirrors") == aging_learner().as_of(11).skill("mirrors")
  expect learner.record(seen(40 * minutes_per_day, "mirrors")) == :refreshing
  expect learner.record(seen(50 * minutes_per_day, "mirrors")) == :restored
  expect learner.stages() == [:independent, :lapsed, :not_introduced]
  expect learner.as_of(99).skills.map(skill => skill.lapse?.day) == [61, 21, none]
}

test "an attempt that's refused doesn't move the day on" {
  var learner = aging_learner()
  expect learner.record(seen(99 * minutes_per_day, "mirrors", conditions: [
    "fog",
  ])) fails curriculum.Problem.unknown_condition("fog")
  expect learner.record(seen(minutes_per_day, "mirrors")) == :still_independent
}

test "a refresher success expires after a lapse through failures too" {
  var learner = aging_learner()
  expect learner.record(seen(4, "mirrors", :failure)) == :lapsed
  expect learner.record(seen(5, "mirrors")) == :refreshing
  expect learner.as_of(11).skill("mirrors").lapse == Lapse { day: 0, cause: :failures }
}

test "without lapse-days of its own, a maneuver's successes never expire" {
  var school = Curriculum.new([])
  school.add("mirrors", 2, lapse_days: 10)
  school.add("junction", 2, builds_on: ["mirrors"], lapse_failures: 1)
  school.add("merging", 2, builds_on: ["mirrors"])

  var learner = Learner.new(school)
  learner.earn("mirrors", from: 0)
  learner.earn("junction", from: 2)
  expect learner.record(seen(4, "junction", :failure)) == :lapsed
  expect learner.record(seen(5, "junction")) == :refreshing
  expect learner.record(seen(6, "merging")) == :counted
  expect learner.as_of(5000).skills[1..] == learner.skills[1..]
}

test "a critical fault takes no successes that have expired, and leaves their tally" {
  var school = Curriculum.new([])
  school.add("mirrors", 2)
  school.add("junction", 2, builds_on: ["mirrors"], lapse_days: 10)

  var learner = Learner.new(school)
  learner.earn("mirrors", from: 0)
  expect learner.record(seen(2, "junction")) == :counted
  expect learner.record(seen(11 * minutes_per_day, "mirrors", :critical)) == :demoted([])
  expect learner.skill("junction") == Skill { stage: :practicing, expired: 1 }

  fault = seen(12 * minutes_per_day, "junction", :critical)
  _ = learner.record(fault)
  expect learner.skill("junction") == Skill { stage: :introduced, setback: fault, expired: 1 }
}
