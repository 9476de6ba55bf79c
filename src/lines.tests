test "comments, blank lines, CR LF and a byte-order mark are skipped" {
  expect read("\u{feff}a b,c\r\n\r\n  # note\r\n\td,  e # f")
    == [Line { number: 1, words: ["a", "b", "c"] }, Line { number: 4, words: ["d", "e"] }]
}

test "a lone CR ends a comment" {
  expect read("# note\ra") == [Line { number: 2, words: ["a"] }]
}

// A plain reader, which takes one character at a time. It keeps all but the separators, and the
// comments that are set off from the words before them.
fn read_slowly(text: Str) -> List<Line> {
  var lines = List<Line>(), words = List<Text>(), word = "", number = 1, is_comment = false
  for c in "{text.replace("\r\n", "\n")}\n".chars {
    is_break = Int(c) is 0xa..=0xd | 0x85 | 0x2028 | 0x2029
    if c == '#' and word.is_empty() { is_comment = true }
    if not (is_break or is_comment or c is ' ' | '\t' | ',') {
      word.push_char(c)
      continue
    }

    if not word.is_empty() { words.push(replace(edit word, "")) }
    if is_break {
      if not words.is_empty() { lines.push(Line { number, words: replace(edit words, []) }) }
      number += 1
      is_comment = false
    }
  }

  lines
}

test "every short text is read as the plain reader reads it" {
  var texts: List<Text> = [""]
  for _ in 0..5 {
    texts = texts.flat_map(
      text => ["a", "é", " ", "\t", ",", "#", "\r", "\n", "\u{2028}"].map(c => text + c)
    )
    for text in texts { expect read(text) == read_slowly(text) }
  }
}
