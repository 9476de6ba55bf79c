// A school's maneuvers: what each one builds on, and what it takes to become independent at it.
import ./attempt { Help, Outcome }

// The spec asks for repeated successes, so a single one is never enough.
pub type SuccessCount = Int where it >= 2

// How many days without practice, or how many ordinary failures, make an earned maneuver lapse.
pub type Limit = Int where 1 <= it <= 9999

// A maneuver's position in `Curriculum.maneuvers`.
pub type ManeuverId = Size

pub data Maneuver {
  name: Text,
  successes_needed: SuccessCount,
  conditions: List<Text>,
  prerequisites: List<ManeuverId>,
  lapse_days: Limit? = none,
  lapse_failures: Limit? = none,
}

pub type Curriculum {
  pub readonly conditions: Set<Text>,
  pub readonly maneuvers: List<Maneuver> = [],
  ids: Map<Text, ManeuverId> = Map(),
}
  // A maneuver comes after all that it builds on, so none can build on itself.
  claim every id, maneuver in @maneuvers {
    every prerequisite in maneuver.prerequisites { prerequisite < id }
  }

  // A maneuver only asks for conditions that an attempt can be recorded in.
  claim every maneuver in @maneuvers {
    every condition in maneuver.conditions { @conditions.has(condition) }
  }

  // Help, a mistake or the start of a note can't pass for a condition of a success.
  claim every condition in @conditions { not is_reserved(condition) }

  claim every name, id in @ids { id < @maneuvers.size and @maneuvers[id].name == name }
  claim every id, maneuver in @maneuvers { @ids.get(maneuver.name) == id }

pub type Problem =
  | defined_twice(Text)
  | too_few_successes(Int)
  | bad_limit(Int)
  | unknown_maneuver(Text)
  | unknown_condition(Text)
  | reserved_condition(Text)

pub Problem is Shown {
  fn text(self) -> LogLine {
    match self {
      :defined_twice(name) => "the maneuver {name} is defined twice"
      :too_few_successes(count) => "a maneuver needs at least 2 successes, not {count}"
      :bad_limit(count) => "a limit is from 1 to 9999, not {count}"
      :unknown_maneuver(name) => "the curriculum has no maneuver called {name}"
      :unknown_condition(name) => "the curriculum has no condition called {name}"
      :reserved_condition(name) =>
        "a condition can't be called {name}, since the log uses that word"
    }
  }
}

// `conditions` are all that the school tells apart. Any other is refused as a misspelling.
pub fn Curriculum.new(conditions: [Str]) -> Curriculum {
  claim fails == any condition in conditions { is_reserved(condition) }
  claim if succeeds { result.maneuvers.is_empty() }
  claim if succeeds {
    every name: Text { result.conditions.has(name) == conditions.has(name) }
  }

  check_condition_names(conditions)
  Curriculum { conditions: Set.of(conditions.map(condition => copy condition)) }
}

// Refuses the words that a log says what happened with.
pub fn check_condition_names(names: [Str]) {
  for name in names {
    if name is "introduced" | "note"
        or Outcome.from_name(name) is not none
        or Help.from_name(name) is not none {
      fail Problem.reserved_condition(name)
    }
  }
}

// Adds a maneuver. Those that it builds on have to be added first.
pub fn Curriculum.add(
  edit self,
  name: Str,
  successes: Int,
  builds_on: [Text] = [],
  seen_in: [Text] = [],
  lapse_days: Int? = none,
  lapse_failures: Int? = none,
) {
  claim if fails { identical(self, old self) }
  claim if succeeds { @maneuvers[..@maneuvers.size - 1] == old @maneuvers }
  claim identical(@conditions, old @conditions)

  // A requirement that names nothing is refused and not dropped, and a sound maneuver is taken.
  claim succeeds
    == (not (old self).has(name)
      and successes >= 2
      and (if lapse_days is some(days) { 1 <= days <= 9999 })
      and (if lapse_failures is some(failures) { 1 <= failures <= 9999 })
      and builds_on.all(prerequisite => (old self).has(prerequisite))
      and seen_in.all(condition => @conditions.has(condition)))

  // The new maneuver has just the requirements that were asked for.
  claim if succeeds {
    @maneuvers.last() is some(added)
      and added.name == name
      and added.successes_needed == successes
      and added.lapse_days == lapse_days
      and added.lapse_failures == lapse_failures
      and (every condition: Text { added.conditions.has(condition) == seen_in.has(condition) })
      and every id, other in old @maneuvers {
        added.prerequisites.has(id) == builds_on.has(other.name)
      }
  }

  if @ids.has(name) { fail Problem.defined_twice(name) }
  successes_needed = SuccessCount.of(successes) else fail Problem.too_few_successes(successes)
  @check_conditions(seen_in)

  var prerequisites = List<ManeuverId>()
  for prerequisite in builds_on { prerequisites.push_unique(@id_of(prerequisite)) }

  var conditions = List<Text>()
  for condition in seen_in { conditions.push_unique(condition) }

  maneuver = Maneuver {
    name,
    successes_needed,
    conditions,
    prerequisites,
    lapse_days: check_limit(lapse_days),
    lapse_failures: check_limit(lapse_failures),
  }

  @ids[name] = @maneuvers.size
  @maneuvers.push(maneuver)
}

fn check_limit(given: Int?) -> Limit? {
  count = try given
  limit = Limit.of(count) else fail Problem.bad_limit(count)
  limit
}

pub fn Curriculum.id_of(self, name: Str) -> ManeuverId {
  claim succeeds == @maneuvers.any(maneuver => maneuver.name == name)
  claim if succeeds { result < @maneuvers.size and @maneuvers[result].name == name }

  @ids.get(name) else fail Problem.unknown_maneuver(name)
}

pub fn Curriculum.has_day_limits(self) -> Bool {
  @maneuvers.any(maneuver => maneuver.lapse_days is not none)
}

pub fn Curriculum.check_conditions(self, conditions: [Text]) {
  for condition in conditions {
    if not @conditions.has(condition) { fail Problem.unknown_condition(condition) }
  }
}

pub spec fn is_reserved(word: Str) -> Bool {
  word is "introduced" | "success" | "failure" | "critical" | "unaided" | "prompted" | "assisted"
    or word == "note"
}

pub spec fn Curriculum.has(self, name: Str) -> Bool {
  any maneuver in @maneuvers { maneuver.name == name }
}

// Whether `id` is `root`, or builds on it directly or through others.
pub spec fn rests_on(maneuvers: [Maneuver], id: Int, root: Int) -> Bool {
  decreases id

  if not 0 <= id < maneuvers.size { return false }
  id == root
    or any next in maneuvers[id].prerequisites { next < id and rests_on(maneuvers, next, root) }
}

// Says for each maneuver whether it's `root`, or builds on it directly or through others.
pub fn Curriculum.resting_on(self, root: ManeuverId) -> List<Bool> {
  claim result.size == @maneuvers.size
  claim every id in 0..result.size { result[id] == rests_on(@maneuvers, id, root) }

  // Prerequisites come first, so one pass finds the indirect ones too.
  var is_resting = List<Bool>()
  for id, maneuver in @maneuvers {
    is_resting.push(id == root or maneuver.prerequisites.any(next => is_resting[next]))
  }

  is_resting
}
