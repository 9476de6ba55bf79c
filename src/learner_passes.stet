// The passes over all of a learner's skills. Each takes just the skills, since a Learner's claims
// don't hold between one pass and the next.
part of learner

// Lapses each skill whose deadline is before `today`, or expires its successes. Returns the soonest
// deadline that's still to come.
fn lapse_or_expire_overdue(edit skills: [Skill], deadlines: [Day?], today: Day) -> Day? {
  require skills.size == deadlines.size
  claim every id, was in old skills {
    if can_lapse(was) and deadlines[id] is some(last) and last < today {
      is_lapsed_from(skills[id], was)
        and skills[id].lapse == Lapse { day: last + 1, cause: :lack_of_practice }
    } else if can_expire(was) and deadlines[id] is some(last) and last < today {
      is_expired_from(skills[id], was)
    } else {
      identical(skills[id], was)
    }
  }

  claim if result is some(soonest) { today <= soonest }
  claim every deadline in deadlines {
    if deadline is some(last) and today <= last { result is some(soonest) and soonest <= last }
  }

  var next: Day? = none
  for id, deadline in deadlines {
    last = deadline else continue
    if last < today { skills[id].lapse_or_expire(last + 1) } else { next = sooner(last, next) }
  }

  next
}

// Each earned maneuver that isn't lapsed is on hold, unless all beneath it are independent. Those
// before `first` have to be right already.
fn update_holds(edit skills: [Skill], curriculum: Curriculum, first: ManeuverId) {
  require first <= skills.size == curriculum.maneuvers.size
  claim every id, was in old skills {
    if id < first { identical(skills[id], was) } else { differs_only_in_hold(skills[id], was) }
  }

  claim every id in first..skills.size { is_held_rightly(skills, curriculum.maneuvers, id) }

  // Prerequisites come first, so one pass reaches the indirect ones too.
  for id in first..skills.size {
    if skills[id].stage is :independent | :on_hold {
      maneuver = curriculum.maneuvers[id]
      is_ready = maneuver.prerequisites.all(other => skills[other].stage == :independent)
      skills[id].stage = if is_ready { :independent } else { :on_hold }
    }
  }
}

// Sets back `root` and all that builds on it, and returns the names of the others that it cost.
fn demote(
  edit skills: [Skill],
  curriculum: Curriculum,
  root: ManeuverId,
  fault: Attempt,
) -> List<Text> {
  require skills.size == curriculum.maneuvers.size
  claim every id in 0..skills.size {
    if rests_on(curriculum.maneuvers, id, root) {
      is_set_back(skills[id], (old skills)[id], fault, id == root)
    } else {
      identical(skills[id], (old skills)[id])
    }
  }

  claim every id, maneuver in curriculum.maneuvers {
    result.has(maneuver.name) == (id != root and has_lost_successes(skills[id], (old skills)[id]))
  }

  claim every name in result { curriculum.has(name) }

  var names = List<Text>()
  for id, is_resting in curriculum.resting_on(root) {
    if id == root {
      skills[id].start_over(fault)
    } else if is_resting and skills[id].lose_support(fault) {
      names.push(curriculum.maneuvers[id].name)
    }
  }

  names
}
