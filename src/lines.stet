// What the curriculum file and the lesson log share: lines of words, with comments after a #.

pub data Line { number: Int, words: List<Text> }

pub data BadLine { number: Int, message: LogLine }

// Returns the lines that have words. Commas separate words just as spaces do.
pub fn read(text: Str) -> List<Line> {
  // A lone CR ends a line too, or a comment would swallow the entries after it.
  plain = text.trim_prefix("\u{feff}").replace("\r\n", "\n").replace("\r", "\n")

  var lines = List<Line>()
  for index, line in plain.lines() {
    (content, _) = line.cut('#')
    words = content.replace(",", " ").words().map(word => copy word)
    if not words.is_empty() { lines.push(Line { number: index + 1, words }) }
  }

  lines
}

pub fn Line.bad(self, take message: LogLine) -> BadLine { BadLine { number: @number, message } }

test "comments, blank lines, CR LF and a byte-order mark are skipped" {
  expect read("\u{feff}a b,c\r\n\r\n  # note\r\n\td,  e # f")
    == [Line { number: 1, words: ["a", "b", "c"] }, Line { number: 4, words: ["d", "e"] }]
}

test "a lone CR ends a comment" {
  expect read("# note\ra") == [Line { number: 2, words: ["a"] }]
}
