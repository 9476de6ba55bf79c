// Reads a curriculum from text. README.md describes the format.
import graph
import ./curriculum { Curriculum }
import ./lines { BadLine, Line }

// A maneuver as it's written, before its prerequisites have been looked up.
data Draft {
  line: Line,
  name: Text,
  successes: Int? = none,
  builds_on: List<Text> = [],
  seen_in: List<Text> = [],
}

pub fn read(text: Str) -> Curriculum fails BadLine {
  var conditions = List<Text>(), drafts = List<Draft>()
  for line in lines.read(text) {
    match line.words {
      ["conditions", _, ..] => conditions.extend(line.words[1..])
      ["maneuver", name] => drafts.push(Draft { line, name })
      ["maneuver", ..] => fail line.bad("a maneuver's name is one word, as in hill-start")
      else => {
        if drafts.is_empty() {
          fail line.bad("expected conditions or maneuver, and then a name")
        }

        drafts[drafts.size - 1].add_requirement(line)
      }
    }
  }

  var school = Curriculum.new(conditions)
  for index in teaching_order(drafts) {
    draft = drafts[index]
    successes = draft.successes
      else fail draft.line.bad("the maneuver {draft.name} has no line for its successes")
    school.add(draft.name, successes, draft.builds_on, draft.seen_in) catch problem {
      fail draft.line.bad(problem.text())
    }
  }

  school
}

fn Draft.add_requirement(edit self, line: Line) {
  match line.words {
    ["successes", count] => {
      if @successes is not none {
        fail line.bad("the maneuver {@name} already has its successes")
      }

      @successes = count.to_int() else fail line.bad("expected a number of successes, not {count}")
    }
    ["builds-on", _, ..] => @builds_on.extend(line.words[1..])
    ["seen-in", _, ..] => @seen_in.extend(line.words[1..])
    else => fail line.bad("expected successes and a number, or builds-on or seen-in and names")
  }
}

// Returns the drafts' positions, with each prerequisite moved ahead of what builds on it.
fn teaching_order(drafts: [Draft]) -> List<u32> {
  var positions = Map<Text, Int>()
  for index, draft in drafts { _ = positions.get_or_insert(draft.name, index) }

  // `Curriculum.add` reports the names that aren't found here.
  edges = drafts.map(draft => draft.builds_on.filter_map(name => positions.get(name)))
  graph.Graph.of_lists(edges).reverse_toposort() catch cycle {
    first = drafts[cycle.nodes[0]]
    circle = (cycle.nodes.map(node => drafts[node].name) + [first.name]).join(" -> ")
    fail first.line.bad("the maneuver {first.name} builds on itself: {circle}")
  }
}
