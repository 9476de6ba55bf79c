// How long practice keeps each maneuver from lapsing. Throughout, `practiced` has the day of each
// maneuver's own last clean success, by its id.
import ./curriculum { Curriculum, Maneuver, rests_on }
import ./day { Day, sooner }

// The earliest deadline of each maneuver and all that are beneath it.
pub fn earliest_deadlines(curriculum: Curriculum, practiced: [Day?]) -> List<Day?> {
  require practiced.size == curriculum.maneuvers.size
  spec maneuvers = curriculum.maneuvers
  spec own = deadlines(curriculum, practiced)
  claim result.size == practiced.size
  claim every id in 0..result.size {
    every root in 0..result.size {
      if rests_on(maneuvers, id, root) { is_no_later(result[id], own[root]) }
    }
  }

  claim every id, earliest in result {
    earliest is none
      or any root in 0..result.size { rests_on(maneuvers, id, root) and own[root] == earliest }
  }

  var days = deadlines(curriculum, practiced)
  for id, maneuver in curriculum.maneuvers {
    invariant every later in id..days.size { days[later] == own[later] }
    invariant every done in 0..id {
      every root in 0..days.size {
        if rests_on(maneuvers, done, root) { is_no_later(days[done], own[root]) }
      }
    }

    invariant every at, found in days {
      found is none
        or any root in 0..days.size { rests_on(maneuvers, at, root) and own[root] == found }
    }

    var earliest = days[id]
    for at, other in maneuver.prerequisites {
      invariant is_no_later(earliest, days[id])
      invariant every done in maneuver.prerequisites[..at] { is_no_later(earliest, days[done]) }
      invariant earliest == days[id]
        or any from in maneuver.prerequisites { earliest == days[from] }

      if days[other] is some(day) { earliest = sooner(day, earliest) }
    }

    prove every root in 0..days.size {
      if rests_on(maneuvers, id, root) { is_no_later(earliest, own[root]) }
    }

    days[id] = earliest
  }

  days
}

// The last day of each maneuver's own `lapse_days`. It's none if there's no such limit, or if
// nothing has kept the maneuver up yet.
pub fn deadlines(curriculum: Curriculum, practiced: [Day?]) -> List<Day?> {
  require practiced.size == curriculum.maneuvers.size
  spec maneuvers = curriculum.maneuvers
  claim result.size == practiced.size
  claim every id, deadline in result {
    if deadline is some(last) {
      is_kept_up(maneuvers, practiced, id, last)
        and not is_kept_up(maneuvers, practiced, id, last + 1)
    } else {
      maneuvers[id].lapse_days is none or every above, day in practiced {
        if rests_on(maneuvers, above, id) { day is none }
      }
    }
  }

  var days = List<Day?>()
  for id, kept_up in last_kept_up(curriculum, practiced) {
    limit = curriculum.maneuvers[id].lapse_days
    days.push(if kept_up is some(day) and limit is some(count) { day + count } else { none })
  }

  days
}

// The day of the last clean success at each maneuver, or at any that builds on it.
fn last_kept_up(curriculum: Curriculum, practiced: [Day?]) -> List<Day?> {
  require practiced.size == curriculum.maneuvers.size
  spec maneuvers = curriculum.maneuvers
  claim result.size == practiced.size
  claim are_from_above(maneuvers, practiced, result)
  claim every id in 0..result.size {
    every root in 0..result.size {
      if rests_on(maneuvers, id, root) { is_no_earlier(result[root], practiced[id]) }
    }
  }

  // Prerequisites come first, so one pass from the end reaches the indirect ones too.
  var days = copy practiced
  for id, maneuver in reverse curriculum.maneuvers {
    day = days[id] else continue
    for at, other in maneuver.prerequisites {
      invariant days[id] == day
      invariant every any_id in 0..days.size { is_no_earlier(days[any_id], practiced[any_id]) }
      invariant are_passed_down(maneuvers, days, id + 1)
      invariant every done in maneuver.prerequisites[..at] { is_no_earlier(days[done], day) }

      prove every above in 0..days.size {
        if rests_on(maneuvers, above, id) { rests_on(maneuvers, above, other) }
      } by {
        rests_on_prerequisite(maneuvers, above, id, other)
      }

      days[other] = max(days[other] else day, day)
    }
  }

  prove every id in 0..days.size {
    every root in 0..days.size {
      if rests_on(maneuvers, id, root) { is_no_earlier(days[root], days[id]) }
    }
  } by {
    days_reach_the_bottom(maneuvers, days, id, root)
  }

  days
}

// The rest of this file defines the claims' terms.

// Whether a maneuver is within its `lapse_days`, on `day`, of a clean success at it or above it.
pub spec fn is_kept_up(maneuvers: [Maneuver], practiced: [Day?], id: Int, day: Int) -> Bool {
  if maneuvers.get(id)?.lapse_days is some(limit) {
    any above, last in practiced {
      rests_on(maneuvers, above, id) and last is some(then) and day <= then + limit
    }
  } else {
    true
  }
}

// Here none is a deadline that never comes.
spec fn is_no_later(a: Day?, b: Day?) -> Bool {
  if b is some(limit) { a is some(day) and day <= limit }
}

// Here none is practice that never happened.
spec fn is_no_earlier(a: Day?, b: Day?) -> Bool {
  if b is some(limit) { a is some(day) and day >= limit }
}

// Whether each of `days` is when its maneuver, or one above it, was practiced.
spec fn are_from_above(maneuvers: [Maneuver], practiced: [Day?], days: [Day?]) -> Bool {
  every id, day in days {
    day is none or any above, last in practiced { rests_on(maneuvers, above, id) and last == day }
  }
}

// Whether the maneuvers from `first` on have passed their days to their prerequisites.
spec fn are_passed_down(maneuvers: [Maneuver], days: [Day?], first: Size) -> Bool {
  days.size == maneuvers.size and every id in first..days.size {
    every other in maneuvers[id].prerequisites {
      other < id and is_no_earlier(days[other], days[id])
    }
  }
}

proof fn days_reach_the_bottom(maneuvers: [Maneuver], days: [Day?], id: Size, root: Size) {
  require are_passed_down(maneuvers, days, 0), rests_on(maneuvers, id, root)
  decreases id
  claim root <= id and is_no_earlier(days[root], days[id])

  if maneuvers[id].prerequisites.first_where(next => rests_on(maneuvers, next, root))
      is some(next) {
    days_reach_the_bottom(maneuvers, days, next, root)
  }
}

proof fn rests_on_prerequisite(maneuvers: [Maneuver], above: Size, id: Size, other: Size) {
  require other < id < maneuvers.size, maneuvers[id].prerequisites.has(other)
  require rests_on(maneuvers, above, id)
  decreases above
  claim rests_on(maneuvers, above, other)

  if maneuvers[above].prerequisites.first_where(
    next => next < above and rests_on(maneuvers, next, id)
  ) is some(next) {
    rests_on_prerequisite(maneuvers, next, id, other)
  }
}
