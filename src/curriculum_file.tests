import random
import ./curriculum { Maneuver }
import ./model_files { random_sample }

fn complaint(text: Str) -> Text {
  _ = read(text) catch bad { return "{bad.number}: {bad.message.unquoted()}" }
  "accepted"
}

test "maneuvers keep their order, except that prerequisites come first" {
  school = read("""
    conditions dark rain
    maneuver clutch
      successes 2
    maneuver roundabout  # builds on one that comes later
      builds-on junction
      seen-in dark, rain
      builds-on clutch
      successes 4
    maneuver junction
      successes 3
    maneuver parking
      successes 2
    """)
  expect school.maneuvers.map(m => m.name) == ["clutch", "junction", "roundabout", "parking"]
  expect school.maneuvers[2] == Maneuver {
    name: "roundabout",
    successes_needed: 4,
    conditions: ["dark", "rain"],
    prerequisites: [1, 0],
  }
}

test "a line that can't be read is named" {
  expect complaint("successes 2") == "1: expected conditions or maneuver, and then a name"
  expect complaint("\nmaneuver hill start") == "2: a maneuver's name is one word, as in hill-start"
  expect complaint("maneuver a\nsuccesses two") == "2: expected a number of successes, not two"
  expect complaint("maneuver a\nsuccesses 2\nsuccesses 3")
    == "3: the maneuver a already has its successes"
  expect complaint("maneuver a\n{each("needs 2", "builds-on", "successes 2 3")}")
    == "2: expected successes, lapse-days or lapse-failures and a number, or builds-on or seen-in and names"
}

test "a # inside a word is refused in its turn" {
  expect complaint("maneuver a\nbuilds-on route#1 b\nsuccesses two")
    == "2: a comment needs a space before its #, and a name can't have one"
  expect complaint("maneuver a\nsuccesses two\nbuilds-on route#1 b")
    == "2: expected a number of successes, not two"
}

test "conditions below a maneuver are refused, indented or not" {
  expect complaint("maneuver a\nsuccesses 2\n{each("  ", "")}conditions dark rain")
    == "3: conditions go above the first maneuver, and seen-in requires one"
}

test "a maneuver that makes no sense is named" {
  expect complaint("maneuver a") == "1: the maneuver a has no line for its successes"
  expect complaint("maneuver a\nsuccesses 1") == "1: a maneuver needs at least 2 successes, not 1"
  expect complaint("maneuver a\nsuccesses 2\nmaneuver a\nsuccesses 2")
    == "3: the maneuver a is defined twice"
  expect complaint("maneuver a\nsuccesses 2\nbuilds-on b")
    == "1: the curriculum has no maneuver called b"
  expect complaint("maneuver a\nsuccesses 2\nseen-in fog")
    == "1: the curriculum has no condition called fog"
}

test "a circle of prerequisites is shown" {
  expect complaint("maneuver a\nbuilds-on a") == `1: the maneuver a builds on itself: "a -> a"`
  expect complaint("maneuver a\nbuilds-on b\nmaneuver b\nbuilds-on c\nmaneuver c\nbuilds-on b")
    == `3: the maneuver b builds on itself: "b -> c -> b"`
}

test "a maneuver may have either limit, or both" {
  school = read("""
    maneuver a
      lapse-failures 9999
      successes 2
      lapse-days 1
    maneuver b
      successes 2
      lapse-days 30
    maneuver c
      successes 2
      lapse-failures 3
    maneuver d
      successes 2
    """)
  expect school.maneuvers.map(m => m.lapse_days) == [1, 30, none, none]
  expect school.maneuvers.map(m => m.lapse_failures) == [9999, none, 3, none]
}

test "a bad limit is refused at its own line" {
  keyword = each("lapse-days", "lapse-failures")
  bad = each("", "0", "-1", "10000", "1.5", "ten", "1,000", "30 days", "99999999999999999999")
  expect complaint("maneuver a\n{keyword} {bad}\nsuccesses 2")
    == "2: expected {keyword} and a whole number from 1 to 9999"
}

test "a second limit of one kind is refused, even if it's the same" {
  keyword = each("lapse-days", "lapse-failures")
  expect complaint("maneuver a\n{keyword} 3\nsuccesses 2\n{keyword} {each(3, 4)}")
    == "4: the maneuver a already has its {keyword}"
}

test "a limit belongs under a maneuver" {
  expect complaint("lapse-days 30\nmaneuver a\nsuccesses 2")
    == "1: expected conditions or maneuver, and then a name"
}

test "whichever requirement is misspelled, the refusal offers its keyword" (seed: u64) {
  var rng = random.new(seed)
  school = random_sample(edit rng, has_limits: true).school
  for line in lines.read(school.join("\n")) {
    keyword = line.words[0]
    if keyword is "conditions" | "maneuver" { continue }
    dropped = rng.below(keyword.size)
    slip = keyword[..dropped] + keyword[dropped + 1..]
    expect complaint("maneuver a\n{slip} {line.text_from(1)}").contains(keyword)
  }
}
