// Reads a curriculum from text. README.md describes the format.
import graph
import ./curriculum { Curriculum, Limit, Maneuver }
import ./lines { BadLine, Line }

// A maneuver as it's written, before its prerequisites have been looked up.
data Draft {
  line: Line,
  head: ProofOnly<Int>,  // The position of that line among those that have words.
  name: Text,
  successes: Int? = none,
  builds_on: List<Text> = [],
  seen_in: List<Text> = [],
  lapse_days: Limit? = none,
  lapse_failures: Limit? = none,
}

pub fn read(text: Str) -> Curriculum fails BadLine {
  spec written = lines.read(text)

  // No line is passed over, so a misspelled requirement can't get lost.
  claim if succeeds {
    every at in 0..written.size { is_understood(written, at) }
  }

  // The curriculum has just the file's conditions and maneuvers.
  claim if succeeds {
    every name: Text {
      result.conditions.has(name) == any line in written { lists(line, "conditions", name) }
    }
  }

  claim if succeeds {
    every maneuver in result.maneuvers {
      any line in written { lists(line, "maneuver", maneuver.name) }
    }
  }

  // Each maneuver has just the requirements that are written under it.
  claim if succeeds {
    every head, line in written {
      if is_heading(line) {
        any maneuver in result.maneuvers {
          is_as_written(result.maneuvers, maneuver, written, head)
        }
      }
    }
  }

  // Whatever keyword a school chose, all that it lists under a maneuver is required of it.
  claim if succeeds {
    every head, line in written {
      if is_heading(line) {
        any maneuver in result.maneuvers {
          requires_all_listed(result.maneuvers, maneuver, written, head)
        }
      }
    }
  }

  (conditions, drafts) = read_drafts(lines.read(text))
  school = build(conditions, drafts)
  prove every head, line in written {
    every maneuver in school.maneuvers {
      if is_heading(line) and is_as_written(school.maneuvers, maneuver, written, head) {
        requires_all_listed(school.maneuvers, maneuver, written, head)
      }
    }
  } by {
    nothing_is_passed_over(school.maneuvers, maneuver, written, head)
  }

  school
}

// Returns the school's conditions, and its maneuvers in the order that they're written.
fn read_drafts(written: [Line]) -> (List<Text>, List<Draft>) fails BadLine {
  claim if succeeds {
    every at in 0..written.size { is_understood(written, at) }
  }

  claim if succeeds {
    every name: Text {
      result.0.has(name) == any line in written { lists(line, "conditions", name) }
    }
  }

  claim if succeeds {
    every draft in result.1 { draft.is_read_from(written, written.size) }
  }

  claim if succeeds {
    every head, line in written {
      if is_heading(line) {
        any draft in result.1 { draft.head == head }
      }
    }
  }

  var conditions = List<Text>(), drafts = List<Draft>()
  for at, line in written {
    invariant every draft in drafts { draft.is_read_from(written, at) }
    invariant every head in 0..at {
      if is_heading(written[head]) {
        any draft in drafts { draft.head == head }
      }
    }

    invariant every j in 0..drafts.size {
      every i in 0..j { drafts[i].head < drafts[j].head }
    }

    line.check_words()
    match line.words {
      // Under a maneuver, this would look like a requirement without being one.
      ["conditions", ..] if not drafts.is_empty() =>
        fail line.bad("conditions go above the first maneuver, and seen-in requires one")
      ["conditions", _, ..] => {
        names = line.words[1..]
        curriculum.check_condition_names(names) catch problem { fail line.bad(problem.text()) }
        conditions.extend(names)
      }
      ["maneuver", name] => drafts.push(Draft { line, head: proof_only(at), name })
      ["maneuver", ..] => fail line.bad("a maneuver's name is one word, as in hill-start")
      else => {
        if drafts.is_empty() {
          fail line.bad("expected conditions or maneuver, and then a name")
        }

        drafts[drafts.size - 1].add_requirement(line)
      }
    }
  }

  (conditions, drafts)
}

// Looks up the drafts' prerequisites, and adds each maneuver after those that it builds on.
fn build(conditions: [Text], drafts: [Draft]) -> Curriculum fails BadLine {
  claim if succeeds {
    every name: Text { result.conditions.has(name) == conditions.has(name) }
  }

  claim if succeeds {
    every maneuver in result.maneuvers {
      any draft in drafts { draft.name == maneuver.name }
    }
  }

  claim if succeeds {
    every draft in drafts {
      any maneuver in result.maneuvers { draft.became(maneuver, result.maneuvers) }
    }
  }

  var school = Curriculum.new(conditions) catch _ { panic("each was checked at its line") }
  order = teaching_order(drafts)
  for at, index in order {
    invariant school.maneuvers.size == at
    invariant every id, maneuver in school.maneuvers {
      drafts[order[id]].became(maneuver, school.maneuvers)
    }

    draft = drafts[index]
    successes = draft.successes
      else fail draft.line.bad("the maneuver {draft.name} has no line for its successes")
    school.add(
      draft.name, successes, draft.builds_on, draft.seen_in, draft.lapse_days, draft.lapse_failures,
    ) catch problem {
      fail draft.line.bad(problem.text())
    }
  }

  school
}

fn Draft.add_requirement(edit self, line: Line) {
  match line.words {
    ["successes", count] => {
      if @successes is not none {
        fail line.bad("the maneuver {@name} already has its successes")
      }

      @successes = count.to_int() else fail line.bad("expected a number of successes, not {count}")
    }
    ["builds-on", _, ..] => @builds_on.extend(line.words[1..])
    ["seen-in", _, ..] => @seen_in.extend(line.words[1..])
    ["lapse-days", ..] => @lapse_days = @read_limit(line, @lapse_days)
    ["lapse-failures", ..] => @lapse_failures = @read_limit(line, @lapse_failures)
    else => fail line.bad(
      "expected successes, lapse-days or lapse-failures and a number, or builds-on or seen-in and names"
    )
  }
}

// `earlier` is the limit of the same kind that the maneuver already has.
fn Draft.read_limit(self, line: Line, earlier: Limit?) -> Limit {
  keyword = line.words[0]
  if earlier is not none {
    fail line.bad("the maneuver {@name} already has its {keyword}")
  }

  if line.words is [_, word] and word.to_int() is some(count) and Limit.of(count) is some(limit) {
    return limit
  }

  fail line.bad("expected {keyword} and a whole number from 1 to 9999")
}

// Returns the drafts' positions, with each prerequisite moved ahead of what builds on it.
fn teaching_order(drafts: [Draft]) -> List<u32> {
  claim if succeeds { result.all(index => index < drafts.size) }
  claim if succeeds {
    every index in 0..drafts.size {
      any listed in result { listed == index }
    }
  }

  var positions = Map<Text, Int>()
  for index, draft in drafts { _ = positions.get_or_insert(draft.name, index) }

  // `Curriculum.add` reports the names that aren't found here.
  edges = drafts.map(draft => draft.builds_on.filter_map(name => positions.get(name)))
  graph.Graph.of_lists(edges).reverse_toposort() catch cycle {
    first = drafts[cycle.nodes[0]]
    circle = (cycle.nodes.map(node => drafts[node].name) + [first.name]).join(" -> ")
    fail first.line.bad("the maneuver {first.name} builds on itself: {circle}")
  }
}

// The rest of this file defines the claims' terms.

// Whether the line begins with `keyword`, and has `word` after that.
pub spec fn lists(line: Line, keyword: Str, word: Str) -> Bool {
  line.words.get(0) == keyword and line.words[1..].has(word)
}

pub spec fn is_heading(line: Line) -> Bool { line.words.size == 2 and line.words[0] == "maneuver" }

// Whether the nearest heading above the line at `at` is the one at `head`.
pub spec fn is_under(written: [Line], head: Int, at: Int) -> Bool {
  0 <= head < at < written.size
    and is_heading(written[head])
    and every between in head + 1..at { not is_heading(written[between]) }
}

// Whether the line is a heading, a requirement below one, or conditions above them all.
pub spec fn is_understood(written: [Line], at: Int) -> Bool {
  line = written.get(at) else return false
  keyword = line.words.get(0) else return false
  is_requirement =
    keyword is "successes" | "builds-on" | "seen-in" | "lapse-days" | "lapse-failures"
  is_below_heading = any head in 0..at { is_heading(written[head]) }
  is_heading(line) or if is_below_heading { is_requirement } else { keyword == "conditions" }
}

// Whether a line under the heading at `head`, and before `end`, lists `word` after `keyword`.
pub spec fn asks(written: [Line], head: Int, end: Int, keyword: Str, word: Str) -> Bool {
  any at in 0..end {
    is_under(written, head, at) and lists(written[at], keyword, word)
  }
}

// Whether `limit` is what the lines under the heading at `head`, and before `end`, give after
// `keyword`. It's none if they give nothing.
pub spec fn is_limit_asked(
  written: [Line],
  head: Int,
  end: Int,
  keyword: Str,
  limit: Limit?,
) -> Bool {
  (limit is none or any word: Text { asks(written, head, end, keyword, word) })
    and every word: Text {
      if asks(written, head, end, keyword, word) { is_number(word, limit) }
    }
}

pub spec fn is_number(word: Str, limit: Limit?) -> Bool {
  limit is some(count) and parsed_int(word) == count
}

// Whether `maneuver` has just the name and requirements that go with the heading at `head`.
pub spec fn is_as_written(
  maneuvers: [Maneuver],
  maneuver: Maneuver,
  written: [Line],
  head: Int,
) -> Bool {
  end = written.size
  0 <= head < end
    and lists(written[head], "maneuver", maneuver.name)
    and is_limit_asked(written, head, end, "lapse-days", maneuver.lapse_days)
    and is_limit_asked(written, head, end, "lapse-failures", maneuver.lapse_failures)
    and (any word: Text { asks(written, head, end, "successes", word) })
    and every word: Text {
      (if asks(written, head, end, "successes", word) {
        parsed_int(word) == maneuver.successes_needed
      })
        and asks(written, head, end, "seen-in", word) == maneuver.conditions.has(word)
        and asks(written, head, end, "builds-on", word) == builds_on(maneuvers, maneuver, word)
    }
}

// Whether `maneuver` goes with the heading at `head`, and every word that follows a keyword under
// that heading is the limit that the line names, or else one of its conditions, one of its
// prerequisites or its number of successes.
pub spec fn requires_all_listed(
  maneuvers: [Maneuver],
  maneuver: Maneuver,
  written: [Line],
  head: Int,
) -> Bool {
  0 <= head < written.size
    and lists(written[head], "maneuver", maneuver.name)
    and every at, line in written {
      if is_under(written, head, at) and not is_heading(line) {
        every word in line.words[1..] {
          match line.words[0] {
            "lapse-days" => is_number(word, maneuver.lapse_days)
            "lapse-failures" => is_number(word, maneuver.lapse_failures)
            else => maneuver.conditions.has(word)
              or builds_on(maneuvers, maneuver, word)
              or parsed_int(word) == maneuver.successes_needed
          }
        }
      }
    }
}

pub spec fn builds_on(maneuvers: [Maneuver], maneuver: Maneuver, name: Str) -> Bool {
  any id in maneuver.prerequisites { id < maneuvers.size and maneuvers[id].name == name }
}

// Whether the draft has what the lines before `end` ask of its maneuver.
spec fn Draft.is_read_from(self, written: [Line], end: Int) -> Bool {
  0 <= @head < end <= written.size
    and is_heading(written[@head])
    and written[@head].words[1] == @name
    and is_limit_asked(written, @head, end, "lapse-days", @lapse_days)
    and is_limit_asked(written, @head, end, "lapse-failures", @lapse_failures)
    and (@successes is none or any word: Text { asks(written, @head, end, "successes", word) })
    and every word: Text {
      (if asks(written, @head, end, "successes", word) {
        @successes is some(count) and parsed_int(word) == count
      })
        and asks(written, @head, end, "seen-in", word) == @seen_in.has(word)
        and asks(written, @head, end, "builds-on", word) == @builds_on.has(word)
    }
}

// Whether `maneuver`, one of `maneuvers`, has just the draft's name and requirements.
spec fn Draft.became(self, maneuver: Maneuver, maneuvers: [Maneuver]) -> Bool {
  maneuver.name == @name
    and @successes == maneuver.successes_needed
    and @lapse_days == maneuver.lapse_days
    and @lapse_failures == maneuver.lapse_failures
    and every word: Text {
      maneuver.conditions.has(word) == @seen_in.has(word)
        and builds_on(maneuvers, maneuver, word) == @builds_on.has(word)
    }
}

// Only requirements are understood under a heading, and each of those is kept.
proof fn nothing_is_passed_over(
  maneuvers: [Maneuver],
  maneuver: Maneuver,
  written: [Line],
  head: Int,
) {
  require is_as_written(maneuvers, maneuver, written, head)
  require every at in 0..written.size { is_understood(written, at) }
  claim requires_all_listed(maneuvers, maneuver, written, head)
}
