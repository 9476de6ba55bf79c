// How long practice keeps each maneuver from lapsing. Throughout, `practiced` has the day of each
// maneuver's own last clean success, by its id.
part terms/practice, lemmas/practice

import ./curriculum { Curriculum, Maneuver, rests_on }
import ./day { Day, sooner }

// The earliest deadline of each maneuver and all that are beneath it.
pub fn earliest_deadlines(curriculum: Curriculum, practiced: [Day?]) -> List<Day?> {
  require practiced.size == curriculum.maneuvers.size
  spec maneuvers = curriculum.maneuvers
  spec own = deadlines(curriculum, practiced)
  claim result.size == practiced.size
  claim every id in 0..result.size {
    every root in 0..result.size {
      if rests_on(maneuvers, id, root) { is_no_later(result[id], own[root]) }
    }
  }

  claim every id, earliest in result {
    earliest is none
      or any root in 0..result.size { rests_on(maneuvers, id, root) and own[root] == earliest }
  }

  var days = deadlines(curriculum, practiced)
  for id, maneuver in curriculum.maneuvers {
    invariant every later in id..days.size { days[later] == own[later] }
    invariant every done in 0..id {
      every root in 0..days.size {
        if rests_on(maneuvers, done, root) { is_no_later(days[done], own[root]) }
      }
    }

    invariant every at, found in days {
      found is none
        or any root in 0..days.size { rests_on(maneuvers, at, root) and own[root] == found }
    }

    var earliest = days[id]
    for at, other in maneuver.prerequisites {
      invariant is_no_later(earliest, days[id])
      invariant every done in maneuver.prerequisites[..at] { is_no_later(earliest, days[done]) }
      invariant earliest == days[id]
        or any from in maneuver.prerequisites { earliest == days[from] }

      if days[other] is some(day) { earliest = sooner(day, earliest) }
    }

    prove every root in 0..days.size {
      if rests_on(maneuvers, id, root) { is_no_later(earliest, own[root]) }
    }

    days[id] = earliest
  }

  days
}

// The last day of each maneuver's own `lapse_days`. It's none if there's no such limit, or if
// nothing has kept the maneuver up yet.
pub fn deadlines(curriculum: Curriculum, practiced: [Day?]) -> List<Day?> {
  require practiced.size == curriculum.maneuvers.size
  spec maneuvers = curriculum.maneuvers
  claim result.size == practiced.size
  claim every id, deadline in result {
    if deadline is some(last) {
      is_kept_up(maneuvers, practiced, id, last)
        and not is_kept_up(maneuvers, practiced, id, last + 1)
    } else {
      maneuvers[id].lapse_days is none or every above, day in practiced {
        if rests_on(maneuvers, above, id) { day is none }
      }
    }
  }

  var days = List<Day?>()
  for id, kept_up in last_kept_up(curriculum, practiced) {
    limit = curriculum.maneuvers[id].lapse_days
    days.push(if kept_up is some(day) and limit is some(count) { day + count } else { none })
  }

  days
}

// The day of the last clean success at each maneuver, or at any that builds on it.
fn last_kept_up(curriculum: Curriculum, practiced: [Day?]) -> List<Day?> {
  require practiced.size == curriculum.maneuvers.size
  spec maneuvers = curriculum.maneuvers
  claim result.size == practiced.size
  claim are_from_above(maneuvers, practiced, result)
  claim every id in 0..result.size {
    every root in 0..result.size {
      if rests_on(maneuvers, id, root) { is_no_earlier(result[root], practiced[id]) }
    }
  }

  // Prerequisites come first, so one pass from the end reaches the indirect ones too.
  var days = copy practiced
  for id, maneuver in reverse curriculum.maneuvers {
    day = days[id] else continue
    for at, other in maneuver.prerequisites {
      invariant days[id] == day
      invariant every any_id in 0..days.size { is_no_earlier(days[any_id], practiced[any_id]) }
      invariant are_passed_down(maneuvers, days, id + 1)
      invariant every done in maneuver.prerequisites[..at] { is_no_earlier(days[done], day) }

      prove every above in 0..days.size {
        if rests_on(maneuvers, above, id) { rests_on(maneuvers, above, other) }
      } by {
        rests_on_prerequisite(maneuvers, above, id, other)
      }

      days[other] = max(days[other] else day, day)
    }
  }

  prove every id in 0..days.size {
    every root in 0..days.size {
      if rests_on(maneuvers, id, root) { is_no_earlier(days[root], days[id]) }
    }
  } by {
    days_reach_the_bottom(maneuvers, days, id, root)
  }

  days
}
