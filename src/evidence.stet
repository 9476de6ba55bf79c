// The successes that count toward one maneuver, and the conditions that they cover.
import ./attempt { Attempt }

pub type Evidence {
  pub readonly successes: List<Attempt> = [],  // Oldest first.

  // The position of the first success in each condition. Without it, a learner who's still missing
  // a condition would have all their successes searched again after each one.
  first_seen: Map<Text, Size> = Map(),
}
  claim every condition, at in @first_seen {
    at < @successes.size and @successes[at].conditions.has(condition)
  }
  claim every at, success in @successes {
    every condition in success.conditions {
      @first_seen.get(condition) is some(first) and first <= at
    }
  }

pub fn Evidence.new() -> Evidence { Evidence {} }

pub fn Evidence.covers(self, condition: Str) -> Bool {
  claim result == @successes.any(success => success.conditions.has(condition))

  @first_seen.has(condition)
}

pub fn Evidence.add(edit self, success: Attempt) {
  claim @successes == old @successes + [success]

  for condition in success.conditions { _ = @first_seen.get_or_insert(condition, @successes.size) }
  @successes.push(success)
}

pub fn Evidence.cancel_latest(edit self) -> Attempt? {
  claim result == (old @successes).last()
  claim @successes
    == if result is none { [] } else { (old @successes)[..(old @successes).size - 1] }

  success = try @successes.pop()
  @first_seen.retain((_, first) => first < @successes.size)
  success
}
