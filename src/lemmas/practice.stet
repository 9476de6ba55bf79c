// Lemmas that help to prove the claims in src/practice.stet.
part of practice

proof fn days_reach_the_bottom(maneuvers: [Maneuver], days: [Day?], id: Size, root: Size) {
  require are_passed_down(maneuvers, days, 0), rests_on(maneuvers, id, root)
  decreases id
  claim root <= id and is_no_earlier(days[root], days[id])

  if maneuvers[id].prerequisites.first_where(next => rests_on(maneuvers, next, root))
      is some(next) {
    days_reach_the_bottom(maneuvers, days, next, root)
  }
}

proof fn rests_on_prerequisite(maneuvers: [Maneuver], above: Size, id: Size, other: Size) {
  require other < id < maneuvers.size, maneuvers[id].prerequisites.has(other)
  require rests_on(maneuvers, above, id)
  decreases above
  claim rests_on(maneuvers, above, other)

  if maneuvers[above].prerequisites.first_where(
    next => next < above and rests_on(maneuvers, next, id)
  ) is some(next) {
    rests_on_prerequisite(maneuvers, next, id, other)
  }
}
