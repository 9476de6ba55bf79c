test "comments, blank lines, CR LF and a byte-order mark are skipped" {
  expect read("\u{feff}a b,c\r\n\r\n  # note\r\n\td,  e # f") == [
    Line { number: 1, words: ["a", "b", "c"], text: "a b,c" },
    Line { number: 4, words: ["d", "e"], text: "\td,  e # f" },
  ]
}

test "a lone CR ends a comment" {
  expect read("# note\ra") == [Line { number: 2, words: ["a"], text: "a" }]
}

// A plain reader, which takes one character at a time. It keeps all but the separators, and the
// comments that are set off from the words before them.
fn read_slowly(text: Str) -> List<Line> {
  var lines = List<Line>(), words = List<Text>(), word = "", number = 1, is_comment = false
  var whole = ""
  for c in "{text.replace("\r\n", "\n")}\n".chars {
    is_break = Int(c) is 0xa..=0xd | 0x85 | 0x2028 | 0x2029
    if not is_break { whole.push_char(c) }
    if c == '#' and word.is_empty() { is_comment = true }
    if not (is_break or is_comment or c is ' ' | '\t' | ',') {
      word.push_char(c)
      continue
    }

    if not word.is_empty() { words.push(replace(edit word, "")) }
    if is_break {
      if is_comment or not words.is_empty() {
        lines.push(Line { number, words: replace(edit words, []), text: whole })
      }

      whole = ""
      number += 1
      is_comment = false
    }
  }

  lines
}

// What's left of a line without its comment, its first `count` words, and the separators at its
// ends.
fn cut_slowly(text: Str, count: Int) -> Text {
  var kept = "", words_begun = 0, is_between = true
  for c in text.chars {
    is_separator = c is ' ' | '\t' | ','
    if is_between and c == '#' { break }
    if is_between and not is_separator { words_begun += 1 }
    if words_begun > count { kept.push_char(c) }
    is_between = is_separator
  }

  kept.trim_chars(ascii_set(" \t,"))
}

test "the rest of a line is kept as it's written" {
  line = read("\u{feff} a,a \t, é,\ta  b\u{a0}, #c d")[0]
  expect line.text_from(1) == "a \t, é,\ta  b\u{a0}"
  expect line.text_from(4) == "b\u{a0}"
}

test "every short text is read as the plain reader reads it" {
  var texts: List<Text> = [""]
  for _ in 0..5 {
    texts = texts.flat_map(
      text => ["a", "é", " ", "\t", ",", "#", "\r", "\n", "\u{2028}"].map(c => text + c)
    )
    for text in texts {
      lines = read_slowly(text)
      expect read_with_comments(text) == lines
      expect read(text) == lines.filter(line => not line.words.is_empty())
      for line in lines {
        expect line.all_words() == line.text.replace(",", " ").words().list()
        for first in 0..line.words.size {
          expect line.text_from(first) == cut_slowly(line.text, first)
        }
      }
    }
  }
}
