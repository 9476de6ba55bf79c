// The terms that the claims in src/practice.stet use.
part of practice

// Whether a maneuver is within its `lapse_days`, on `day`, of a clean success at it or above it.
pub spec fn is_kept_up(maneuvers: [Maneuver], practiced: [Day?], id: Int, day: Int) -> Bool {
  if maneuvers.get(id)?.lapse_days is some(limit) {
    any above, last in practiced {
      rests_on(maneuvers, above, id) and last is some(then) and day <= then + limit
    }
  } else {
    true
  }
}

// Here none is a deadline that never comes.
spec fn is_no_later(a: Day?, b: Day?) -> Bool {
  if b is some(limit) { a is some(day) and day <= limit }
}

// Here none is practice that never happened.
spec fn is_no_earlier(a: Day?, b: Day?) -> Bool {
  if b is some(limit) { a is some(day) and day >= limit }
}

// Whether each of `days` is when its maneuver, or one above it, was practiced.
spec fn are_from_above(maneuvers: [Maneuver], practiced: [Day?], days: [Day?]) -> Bool {
  every id, day in days {
    day is none or any above, last in practiced { rests_on(maneuvers, above, id) and last == day }
  }
}

// Whether the maneuvers from `first` on have passed their days to their prerequisites.
spec fn are_passed_down(maneuvers: [Maneuver], days: [Day?], first: Size) -> Bool {
  days.size == maneuvers.size and every id in first..days.size {
    every other in maneuvers[id].prerequisites {
      other < id and is_no_earlier(days[other], days[id])
    }
  }
}
