// Writes a random school and its lessons as files, in all the layouts that README.md allows.
import random
import ./attempt { Attempt }
import ./model { Entry, Model, Rule, after_a_break, conditions, day_number, random_rules }
import ./model_report { Logged, short_time }

pub data Sample {
  model: Model,
  order: List<Text>,   // The order that the report should list the maneuvers in.
  school: List<Text>,  // The curriculum file's lines.
  log: List<Text>,
  logged: List<Logged>,
}

pub fn pick(edit rng: random.Rng, choices: [Str]) -> Text { copy choices[rng.below(choices.size)] }

// Adds a line with these words, perhaps after a blank line or a comment that looks like an entry.
fn add_line(edit rng: random.Rng, edit lines: List<Text>, words: [Text]) {
  if rng.below(6) == 0 {
    lines.push(pick(edit rng, [
      "",
      " ,",
      "# builds-on m0",
      "#2027-01-01 09:00 m0 critical unaided",
    ]))
  }

  indent = pick(edit rng, ["", "  ", "\t"])
  spaced = words.join(pick(edit rng, [" ", " ", "   ", "\t", ",", ", "]))
  lines.push(
    indent + spaced + pick(edit rng, ["", "", " ", ",#dark", "\t# m0#1", "  # seen-in dark # m0"])
  )
}

// Returns the lines that list `names`, on one line or several.
fn listing(edit rng: random.Rng, keyword: Text, names: [Text]) -> List<List<Text>> {
  names.chunks(1 + rng.below(3)).map(chunk => [keyword] + chunk)
}

// Moves the items of `extra` to random places in `lines`. Both keep their own order.
fn scatter(edit rng: random.Rng, edit lines: List<List<Text>>, extra: [List<Text>]) {
  var at = 0
  for line in extra {
    at = rng.between(at, lines.size)
    lines.insert(at, line)
    at += 1
  }
}

fn write_school(edit rng: random.Rng, rules: [Rule]) -> List<Text> {
  var all = listing(edit rng, "conditions", conditions)
  for rule in rules {
    var own = listing(edit rng, "builds-on", rule.builds_on)
    scatter(edit rng, edit own, listing(edit rng, "seen-in", rule.seen_in))
    scatter(edit rng, edit own, [["successes", "{rule.successes}"]])
    if rule.lapse_days is some(days) { scatter(edit rng, edit own, [["lapse-days", "{days}"]]) }
    if rule.lapse_failures is some(failures) {
      scatter(edit rng, edit own, [["lapse-failures", "{failures}"]])
    }

    all.push(["maneuver", rule.name])
    all.extend(own)
  }

  var lines = List<Text>()
  for words in all { add_line(edit rng, edit lines, words) }
  lines
}

// Adds a maneuver to the report's order, after moving its prerequisites ahead of it.
fn add_in_order(model: Model, name: Text, edit order: List<Text>) {
  for other in model.rule(name).builds_on { add_in_order(model, other, edit order) }
  order.push_unique(name)
}

fn entry_words(edit rng: random.Rng, entry: Entry, now: Moment) -> List<Text> {
  at = if entry is :attempt(attempt) { attempt.at } else { now }
  time = if rng.below(2) == 0 { short_time(at) } else { "{at}"[..19].replace("T", " ") }
  match entry {
    :introduction(name) => [time, name, "introduced"]
    :attempt(seen) => [time, seen.maneuver, seen.outcome.name, seen.help.name] + seen.conditions
  }
}

// Often none. Its words look like the rest of a log, so that they'd be noticed if they were taken.
fn random_note(edit rng: random.Rng, attempt: Attempt) -> Text? {
  if rng.below(4) > 0 { return none }
  var words: List<Text> = conditions + ["note", "m0", "success", "unaided", "introduced", "café"]
  if attempt.outcome != :success or attempt.help != :unaided {
    words.extend(["prompted", "assisted", "failure", "critical"])
  }

  var note = pick(edit rng, words)
  for _ in 0..rng.below(4) {
    note.add(pick(edit rng, [" ", "  ", ", ", ",", "\t"]))
    note.add(pick(edit rng, words))
  }

  note
}

// The log has only entries that the model accepts. The model is left on a day that's no earlier.
pub fn random_sample(edit rng: random.Rng, has_limits: Bool = false) -> Sample {
  var model = Model { rules: random_rules(edit rng, has_limits) }, order = List<Text>()
  var shuffled = copy model.rules
  rng.shuffle(edit shuffled)
  for rule in shuffled { add_in_order(model, rule.name, edit order) }

  // The lessons run past the end of a year.
  var now = Moment.from_seconds(1_830_290_400), log = List<Text>(), logged = List<Logged>()
  for _ in 0..rng.below(120) {
    now = now + (rng.choice([0s, 10s, 1m, 1m, 10m, 9h]) else panic("there are gaps"))
    if has_limits { now = after_a_break(edit rng, now) }
    entry = model.random_entry(edit rng, now)
    match entry {
      :introduction(name) => {
        model.introduced.push(name)
        add_line(edit rng, edit log, entry_words(edit rng, entry, now))
      }
      :attempt(attempt) => {
        effect = model.record(attempt) catch _ { continue }
        note = random_note(edit rng, attempt)
        var words = entry_words(edit rng, entry, now)
        if note is some(text) { words.extend(["note", text]) }
        add_line(edit rng, edit log, words)
        logged.push(Logged { line: log.size, attempt, note, effect })
      }
    }
  }

  model.today = day_number(now) + rng.below(4)
  Sample { model, order, school: write_school(edit rng, shuffled), log, logged }
}

// Joins lines as one editor or another would save them.
pub fn saved(edit rng: random.Rng, lines: [Text]) -> Text {
  ending = pick(edit rng, ["\n", "\r\n", "\r"])
  pick(edit rng, ["", "\u{feff}"]) + lines.join(ending) + pick(edit rng, ["", ending])
}
