// The terms that say what a line of a log means, for the claims in src/log_entry.stet and
// src/lesson_log.stet.
part of log_entry

pub spec fn is_introduction(line: Line) -> Bool {
  line.words.size == 4 and line.words[3] == "introduced"
}

pub spec fn is_attempt(line: Line) -> Bool {
  not line.words.is_empty() and not is_introduction(line)
}

// The time that a line begins with.
pub spec fn time_on(line: Line) -> Moment? {
  date = try time.Date.parse(try line.words.get(0))
  date.at(try time.TimeOfDay.parse(try line.words.get(1)))
}

// Whether the line's words are this attempt, with none left over but a note that isn't empty.
pub spec fn says(line: Line, attempt: Attempt) -> Bool {
  end = 5 + attempt.conditions.size
  line.words.size >= end
    and time_on(line) == attempt.at
    and line.words[2] == attempt.maneuver
    and line.words[3] == attempt.outcome.name
    and line.words[4] == attempt.help.name
    and line.words[5..end] == attempt.conditions
    and not attempt.conditions.has("note")
    and (line.words.size == end or (line.words[end] == "note" and line.words.size > end + 1))
}

// Whether `note` is all that follows the first word "note" after the line's help. It's none if
// there's no such word.
pub spec fn is_note_on(line: Line, note: Text?) -> Bool {
  if line.words.size < 5 { return false }
  text = note else return not line.words[5..].has("note")
  any at in 5..line.words.size - 1 {
    line.words[at] == "note"
      and not line.words[5..at].has("note")
      and text == line.text_from(at + 1)
  }
}

// Whether each condition is written after the line's help, with no word "note" before it there.
pub spec fn are_ahead_of_any_note(conditions: [Text], line: Line) -> Bool {
  every condition in conditions {
    any at in 5..line.words.size {
      line.words[at] == condition and not line.words[5..at + 1].has("note")
    }
  }
}

// Whether any word after the line's maneuver is one for help or a mistake.
pub spec fn tells_of_help_or_mistake(line: Line) -> Bool {
  notes_help_or_mistake(line) or any at in 3..line.words.size {
    line.words[at] is "prompted" | "assisted" | "failure" | "critical"
  }
}

// Whether the line's note has such a word, in any case and with any punctuation around it.
pub spec fn notes_help_or_mistake(line: Line) -> Bool {
  any at in 6..line.words.size {
    line.words[5..at].has("note") and has_telling_run(line.words[at].lower_ascii())
  }
}

pub spec fn has_telling_run(text: [u8]) -> Bool {
  any start in 0..text.size {
    any end in start + 1..=text.size {
      is_run_of_letters(text, start, end)
        and text[start..end] is "prompted" | "assisted" | "failure" | "critical"
    }
  }
}

// Whether `text[start..end]` is all letters, with no letter on either side.
pub spec fn is_run_of_letters(text: [u8], start: Int, end: Int) -> Bool {
  0 <= start < end <= text.size
    and (start == 0 or not text[start - 1].is_letter())
    and (end == text.size or not text[end].is_letter())
    and every at in start..end { text[at].is_letter() }
}

// Whether the line gives an unaided success, and then a note that tells of help or a mistake.
pub spec fn is_belied_by_note(line: Line) -> Bool {
  line.words.get(3) == "success" and line.words.get(4) == "unaided" and notes_help_or_mistake(line)
}
