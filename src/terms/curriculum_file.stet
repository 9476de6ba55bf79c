// The terms that the claims in src/curriculum_file.stet use.
part of curriculum_file

// Whether the line begins with `keyword`, and has `word` after that.
pub spec fn lists(line: Line, keyword: Str, word: Str) -> Bool {
  line.words.get(0) == keyword and line.words[1..].has(word)
}

pub spec fn is_heading(line: Line) -> Bool { line.words.size == 2 and line.words[0] == "maneuver" }

// Whether the nearest heading above the line at `at` is the one at `head`.
pub spec fn is_under(written: [Line], head: Int, at: Int) -> Bool {
  0 <= head < at < written.size
    and is_heading(written[head])
    and every between in head + 1..at { not is_heading(written[between]) }
}

// Whether the line is a heading, a requirement below one, or conditions above them all.
pub spec fn is_understood(written: [Line], at: Int) -> Bool {
  line = written.get(at) else return false
  keyword = line.words.get(0) else return false
  is_requirement =
    keyword is "successes" | "builds-on" | "seen-in" | "lapse-days" | "lapse-failures"
  is_below_heading = any head in 0..at { is_heading(written[head]) }
  is_heading(line) or if is_below_heading { is_requirement } else { keyword == "conditions" }
}

// Whether a line under the heading at `head`, and before `end`, lists `word` after `keyword`.
pub spec fn asks(written: [Line], head: Int, end: Int, keyword: Str, word: Str) -> Bool {
  any at in 0..end {
    is_under(written, head, at) and lists(written[at], keyword, word)
  }
}

// Whether `limit` is what the lines under the heading at `head`, and before `end`, give after
// `keyword`. It's none if they give nothing.
pub spec fn is_limit_asked(
  written: [Line],
  head: Int,
  end: Int,
  keyword: Str,
  limit: Limit?,
) -> Bool {
  (limit is none or any word: Text { asks(written, head, end, keyword, word) })
    and every word: Text {
      if asks(written, head, end, keyword, word) { is_number(word, limit) }
    }
}

pub spec fn is_number(word: Str, limit: Limit?) -> Bool {
  limit is some(count) and parsed_int(word) == count
}

// Whether `maneuver` has just the name and requirements that go with the heading at `head`.
pub spec fn is_as_written(
  maneuvers: [Maneuver],
  maneuver: Maneuver,
  written: [Line],
  head: Int,
) -> Bool {
  end = written.size
  0 <= head < end
    and lists(written[head], "maneuver", maneuver.name)
    and is_limit_asked(written, head, end, "lapse-days", maneuver.lapse_days)
    and is_limit_asked(written, head, end, "lapse-failures", maneuver.lapse_failures)
    and (any word: Text { asks(written, head, end, "successes", word) })
    and every word: Text {
      (if asks(written, head, end, "successes", word) {
        parsed_int(word) == maneuver.successes_needed
      })
        and asks(written, head, end, "seen-in", word) == maneuver.conditions.has(word)
        and asks(written, head, end, "builds-on", word) == builds_on(maneuvers, maneuver, word)
    }
}

// Whether `maneuver` goes with the heading at `head`, and every word that follows a keyword under
// that heading is the limit that the line names, or else one of its conditions, one of its
// prerequisites or its number of successes.
pub spec fn requires_all_listed(
  maneuvers: [Maneuver],
  maneuver: Maneuver,
  written: [Line],
  head: Int,
) -> Bool {
  0 <= head < written.size
    and lists(written[head], "maneuver", maneuver.name)
    and every at, line in written {
      if is_under(written, head, at) and not is_heading(line) {
        every word in line.words[1..] {
          match line.words[0] {
            "lapse-days" => is_number(word, maneuver.lapse_days)
            "lapse-failures" => is_number(word, maneuver.lapse_failures)
            else => maneuver.conditions.has(word)
              or builds_on(maneuvers, maneuver, word)
              or parsed_int(word) == maneuver.successes_needed
          }
        }
      }
    }
}

pub spec fn builds_on(maneuvers: [Maneuver], maneuver: Maneuver, name: Str) -> Bool {
  any id in maneuver.prerequisites { id < maneuvers.size and maneuvers[id].name == name }
}

// Whether the draft has what the lines before `end` ask of its maneuver.
spec fn Draft.is_read_from(self, written: [Line], end: Int) -> Bool {
  0 <= @head < end <= written.size
    and is_heading(written[@head])
    and written[@head].words[1] == @name
    and is_limit_asked(written, @head, end, "lapse-days", @lapse_days)
    and is_limit_asked(written, @head, end, "lapse-failures", @lapse_failures)
    and (@successes is none or any word: Text { asks(written, @head, end, "successes", word) })
    and every word: Text {
      (if asks(written, @head, end, "successes", word) {
        @successes is some(count) and parsed_int(word) == count
      })
        and asks(written, @head, end, "seen-in", word) == @seen_in.has(word)
        and asks(written, @head, end, "builds-on", word) == @builds_on.has(word)
    }
}

// Whether `maneuver`, one of `maneuvers`, has just the draft's name and requirements.
spec fn Draft.became(self, maneuver: Maneuver, maneuvers: [Maneuver]) -> Bool {
  maneuver.name == @name
    and @successes == maneuver.successes_needed
    and @lapse_days == maneuver.lapse_days
    and @lapse_failures == maneuver.lapse_failures
    and every word: Text {
      maneuver.conditions.has(word) == @seen_in.has(word)
        and builds_on(maneuvers, maneuver, word) == @builds_on.has(word)
    }
}
