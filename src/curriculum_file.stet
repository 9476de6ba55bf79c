// Reads a curriculum from text. README.md describes the format.
part terms/curriculum_file, lemmas/curriculum_file

import graph
import ./curriculum { Curriculum, Limit, Maneuver }
import ./lines { BadLine, Line }

// A maneuver as it's written, before its prerequisites have been looked up.
data Draft {
  line: Line,
  head: ProofOnly<Int>,  // The position of that line among those that have words.
  name: Text,
  successes: Int? = none,
  builds_on: List<Text> = [],
  seen_in: List<Text> = [],
  lapse_days: Limit? = none,
  lapse_failures: Limit? = none,
}

pub fn read(text: Str) -> Curriculum fails BadLine {
  spec written = lines.read(text)

  // No line is passed over, so a misspelled requirement can't get lost.
  claim if succeeds {
    every at in 0..written.size { is_understood(written, at) }
  }

  // The curriculum has just the file's conditions and maneuvers.
  claim if succeeds {
    every name: Text {
      result.conditions.has(name) == any line in written { lists(line, "conditions", name) }
    }
  }

  claim if succeeds {
    every maneuver in result.maneuvers {
      any line in written { lists(line, "maneuver", maneuver.name) }
    }
  }

  // Each maneuver has just the requirements that are written under it.
  claim if succeeds {
    every head, line in written {
      if is_heading(line) {
        any maneuver in result.maneuvers {
          is_as_written(result.maneuvers, maneuver, written, head)
        }
      }
    }
  }

  // Whatever keyword a school chose, all that it lists under a maneuver is required of it.
  claim if succeeds {
    every head, line in written {
      if is_heading(line) {
        any maneuver in result.maneuvers {
          requires_all_listed(result.maneuvers, maneuver, written, head)
        }
      }
    }
  }

  (conditions, drafts) = read_drafts(lines.read(text))
  school = build(conditions, drafts)
  prove every head, line in written {
    every maneuver in school.maneuvers {
      if is_heading(line) and is_as_written(school.maneuvers, maneuver, written, head) {
        requires_all_listed(school.maneuvers, maneuver, written, head)
      }
    }
  } by {
    nothing_is_passed_over(school.maneuvers, maneuver, written, head)
  }

  school
}

// Returns the school's conditions, and its maneuvers in the order that they're written.
fn read_drafts(written: [Line]) -> (List<Text>, List<Draft>) fails BadLine {
  claim if succeeds {
    every at in 0..written.size { is_understood(written, at) }
  }

  claim if succeeds {
    every name: Text {
      result.0.has(name) == any line in written { lists(line, "conditions", name) }
    }
  }

  claim if succeeds {
    every draft in result.1 { draft.is_read_from(written, written.size) }
  }

  claim if succeeds {
    every head, line in written {
      if is_heading(line) {
        any draft in result.1 { draft.head == head }
      }
    }
  }

  var conditions = List<Text>(), drafts = List<Draft>()
  for at, line in written {
    invariant every draft in drafts { draft.is_read_from(written, at) }
    invariant every head in 0..at {
      if is_heading(written[head]) {
        any draft in drafts { draft.head == head }
      }
    }

    invariant every j in 0..drafts.size {
      every i in 0..j { drafts[i].head < drafts[j].head }
    }

    line.check_words()
    match line.words {
      // Under a maneuver, this would look like a requirement without being one.
      ["conditions", ..] if not drafts.is_empty() =>
        fail line.bad("conditions go above the first maneuver, and seen-in requires one")
      ["conditions", _, ..] => {
        names = line.words[1..]
        curriculum.check_condition_names(names) catch problem { fail line.bad(problem.text()) }
        conditions.extend(names)
      }
      ["maneuver", name] => drafts.push(Draft { line, head: proof_only(at), name })
      ["maneuver", ..] => fail line.bad("a maneuver's name is one word, as in hill-start")
      else => {
        if drafts.is_empty() {
          fail line.bad("expected conditions or maneuver, and then a name")
        }

        drafts[drafts.size - 1].add_requirement(line)
      }
    }
  }

  (conditions, drafts)
}

// Looks up the drafts' prerequisites, and adds each maneuver after those that it builds on.
fn build(conditions: [Text], drafts: [Draft]) -> Curriculum fails BadLine {
  claim if succeeds {
    every name: Text { result.conditions.has(name) == conditions.has(name) }
  }

  claim if succeeds {
    every maneuver in result.maneuvers {
      any draft in drafts { draft.name == maneuver.name }
    }
  }

  claim if succeeds {
    every draft in drafts {
      any maneuver in result.maneuvers { draft.became(maneuver, result.maneuvers) }
    }
  }

  var school = Curriculum.new(conditions) catch _ { panic("each was checked at its line") }
  order = teaching_order(drafts)
  for at, index in order {
    invariant school.maneuvers.size == at
    invariant every id, maneuver in school.maneuvers {
      drafts[order[id]].became(maneuver, school.maneuvers)
    }

    draft = drafts[index]
    successes = draft.successes
      else fail draft.line.bad("the maneuver {draft.name} has no line for its successes")
    school.add(
      draft.name, successes, draft.builds_on, draft.seen_in, draft.lapse_days, draft.lapse_failures,
    ) catch problem {
      fail draft.line.bad(problem.text())
    }
  }

  school
}

fn Draft.add_requirement(edit self, line: Line) {
  match line.words {
    ["successes", count] => {
      if @successes is not none {
        fail line.bad("the maneuver {@name} already has its successes")
      }

      @successes = count.to_int() else fail line.bad("expected a number of successes, not {count}")
    }
    ["builds-on", _, ..] => @builds_on.extend(line.words[1..])
    ["seen-in", _, ..] => @seen_in.extend(line.words[1..])
    ["lapse-days", ..] => @lapse_days = @read_limit(line, @lapse_days)
    ["lapse-failures", ..] => @lapse_failures = @read_limit(line, @lapse_failures)
    else => fail line.bad(
      "expected successes, lapse-days or lapse-failures and a number, or builds-on or seen-in and names"
    )
  }
}

// `earlier` is the limit of the same kind that the maneuver already has.
fn Draft.read_limit(self, line: Line, earlier: Limit?) -> Limit {
  keyword = line.words[0]
  if earlier is not none {
    fail line.bad("the maneuver {@name} already has its {keyword}")
  }

  if line.words is [_, word] and word.to_int() is some(count) and Limit.of(count) is some(limit) {
    return limit
  }

  fail line.bad("expected {keyword} and a whole number from 1 to 9999")
}

// Returns the drafts' positions, with each prerequisite moved ahead of what builds on it.
fn teaching_order(drafts: [Draft]) -> List<u32> {
  claim if succeeds { result.all(index => index < drafts.size) }
  claim if succeeds {
    every index in 0..drafts.size {
      any listed in result { listed == index }
    }
  }

  var positions = Map<Text, Int>()
  for index, draft in drafts { _ = positions.get_or_insert(draft.name, index) }

  // `Curriculum.add` reports the names that aren't found here.
  edges = drafts.map(draft => draft.builds_on.filter_map(name => positions.get(name)))
  graph.Graph.of_lists(edges).reverse_toposort() catch cycle {
    first = drafts[cycle.nodes[0]]
    circle = (cycle.nodes.map(node => drafts[node].name) + [first.name]).join(" -> ")
    fail first.line.bad("the maneuver {first.name} builds on itself: {circle}")
  }
}
