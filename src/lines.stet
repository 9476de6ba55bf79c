// What the curriculum file and the lesson log share: lines of words, with comments after a #.

pub data Line {
  number: Int,
  words: List<Text>,
  text: Text,  // As it's written, with any comment.
}

pub data BadLine { number: Int, message: LogLine }

// Besides LF, all that Unicode counts as a line break, which text pasted from a notes app can have.
// If one didn't end a line, a comment would swallow the entries that are shown after it.
const other_endings: List<Text> = ["\r\n", "\r", "\u{b}", "\u{c}", "\u{85}", "\u{2028}", "\u{2029}"]

const separators = ascii_set(" \t,")

// Goes through the words of one line, with those of its comment. None of them is empty.
type Words { rest: Str }

fn Words.new(text: Str) -> Words { Words { rest: text } }

Words is Iterator {
  fn next(edit self) -> Str? {
    text = @rest[@rest.bytes.skip(0, separators)..]
    if text.is_empty() { return none }
    end = text.find_in(separators) else text.size
    @rest = text[end..]
    text[..end]
  }
}

// Returns the lines that have words.
pub fn read(text: Str) -> List<Line> {
  var lines = read_with_comments(text)
  lines.retain(line => not line.words.is_empty())
  lines
}

// Returns the lines that have words or a comment. Commas separate words just as spaces do. A
// comment begins at a word that begins with #. Any other # stays in its word, for `check_words` to
// refuse.
pub fn read_with_comments(text: Str) -> List<Line> {
  var plain: Text = text.trim_prefix("\u{feff}")
  for ending in other_endings {
    if plain.contains(ending) { plain = plain.replace(ending, "\n") }
  }

  var lines = List<Line>()
  for index, line in plain.lines() {
    var words = List<Text>()
    for word in Words(line) {
      if word.starts_with("#") { break }
      words.push(word)
    }

    if not words.is_empty() or line.has('#') {
      lines.push(Line { number: index + 1, words, text: line })
    }
  }

  lines
}

// A # inside a word could be meant as a comment or as part of a name. Each file's reader calls this
// as it comes to the line, so that a mistake further up is still the one that's named.
pub fn Line.check_words(self) {
  if @words.any(word => word.has('#')) {
    fail @bad("a comment needs a space before its #, and a name can't have one")
  }
}

// The line's words, and then those of its comment, with their # signs.
pub fn Line.all_words(self) -> List<Str> { Words(@text).list() }

// The words from the one at `first` to the last, with whatever was written between them.
pub fn Line.text_from(self, first: Size) -> Text {
  require first < @words.size

  var start = 0, end = 0
  for index, word in @words {
    at = @text.bytes.skip(end, separators)
    if index == first { start = at }
    end = at + word.size
  }

  @text[start..end]
}

pub fn Line.bad(self, take message: LogLine) -> BadLine { BadLine { number: @number, message } }
