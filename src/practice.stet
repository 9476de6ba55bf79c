// How long practice keeps each maneuver from lapsing. Throughout, `practiced` has the day of each
// maneuver's own last clean success, by its id.
import ./curriculum { Curriculum }
import ./day { Day, sooner }

// The earliest deadline of each maneuver and all that are beneath it.
pub fn earliest_deadlines(curriculum: Curriculum, practiced: [Day?]) -> List<Day?> {
  require practiced.size == curriculum.maneuvers.size

  var days = deadlines(curriculum, practiced)
  for id, maneuver in curriculum.maneuvers {
    for other in maneuver.prerequisites {
      if days[other] is some(day) { days[id] = sooner(day, days[id]) }
    }
  }

  days
}

// The last day of each maneuver's own `lapse_days`. It's none if there's no such limit, or if
// nothing has kept the maneuver up yet.
pub fn deadlines(curriculum: Curriculum, practiced: [Day?]) -> List<Day?> {
  require practiced.size == curriculum.maneuvers.size

  var days = List<Day?>()
  for id, kept_up in last_kept_up(curriculum, practiced) {
    limit = curriculum.maneuvers[id].lapse_days
    days.push(if kept_up is some(day) and limit is some(count) { day + count } else { none })
  }

  days
}

// The day of the last clean success at each maneuver, or at any that builds on it.
fn last_kept_up(curriculum: Curriculum, practiced: [Day?]) -> List<Day?> {
  require practiced.size == curriculum.maneuvers.size

  // Prerequisites come first, so one pass from the end reaches the indirect ones too.
  var days = copy practiced
  for id, maneuver in reverse curriculum.maneuvers {
    day = days[id] else continue
    for other in maneuver.prerequisites { days[other] = max(days[other] else day, day) }
  }

  days
}
