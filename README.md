# skills

Tracks a learner driver's maneuvers from introduced, through practicing, to independent. It's a
library written in Stet, with a command that replays a lesson log and explains each standing.

    stet build
    tmp/main examples/school.txt examples/lessons.txt

```text
Can do without help: moving-off, hill-start
...
junction: practicing
  Set back by the critical fault in mirrors on 2027-01-05 10:00
  Waiting for: mirrors
  Successes that count: 0 (needs 3)
  Still to be seen in: traffic
  Successes that don't count: 1 ahead of a prerequisite, 3 lost to a critical fault
...
```

With `--history`, it first lists what each attempt did. It exits with 1 for a mistake in either
file, which it names by line, 2 for a wrong command line or a file that can't be read, and 3 if the
report can't be written.

## The rules
- A maneuver is **introduced** when the log says so, and **practicing** after a success or a failure.
- A **success counts** if it's unaided, and all the maneuver's prerequisites are already independent.
- A maneuver is **independent** once enough successes count, and each of its conditions was present
  in at least one of them.
- An **ordinary failure** cancels the latest success that counts, along with the conditions that only
  it covered. It costs nothing once the maneuver is independent.
- A **critical fault** sends its maneuver back to introduced. Those that build on it, directly or
  through others, drop to practicing if they were independent. All of them lose every success, and
  each has to be earned again, prerequisites first. Nothing else changes.
- Failures and critical faults cost the same with help as without.
- An observation is **one maneuver at one time**. If it's entered again, it's ignored, and if the two
  entries disagree, the second is refused.

## The files
In both, words are separated by spaces or commas, and `#` starts a comment.

A **curriculum** lists the conditions that the school tells apart, and its maneuvers in any order.
Each needs `successes`, which is at least 2. `builds-on` and `seen-in` are optional.

```text
conditions dark traffic rain

maneuver mirrors
  successes 2

maneuver junction
  successes 3
  builds-on mirrors
  seen-in traffic dark
```

A **lesson log** is one learner's, with attempts in the order that they happened. A line has a date,
a time and a maneuver, and then either `introduced`, or:
- the outcome: `success`, `failure` or `critical`
- the help: `unaided`, `prompted` (by word or gesture) or `assisted` (with the controls)
- any conditions

```text
2027-01-04 09:00    mirrors introduced
2027-01-04 09:10    mirrors success  prompted
2027-01-04 09:10:40 mirrors success  unaided traffic rain  # seconds tell two in a minute apart
2027-01-04 09:25    mirrors critical assisted traffic
```

## The library
Only src/main.stet reads or prints anything. Start from src/learner.stet, as this program does if you
save it in src/:

```stet
import ./attempt { Attempt }
import ./curriculum { Curriculum }
import ./learner { Learner }

fn main() {
  var school = Curriculum.new(["dark", "traffic"])
  school.add("mirrors", successes: 2)
  school.add("junction", successes: 3, builds_on: ["mirrors"], seen_in: ["traffic"])

  var sam = Learner.new(school)
  start = Clock.now()
  for at in [start, start + 5m] {
    effect = sam.record(Attempt { at, maneuver: "mirrors", outcome: :success, help: :unaided })
    Console.print("{effect}")
  }

  Console.print(sam.independent_maneuvers().join(", "))  // mirrors
}
```

`Learner.skill` gives a maneuver's stage and evidence, and `Learner.waiting_for` and
`Skill.missing_conditions` say what it still needs. For text, there are `curriculum_file.read`,
`lesson_log.replay`, `report.standings` and `report.history`.

## What's proved
These hold of a `Learner`, for any curriculum and any sequence of attempts:
- A maneuver is independent exactly when the successes that count are enough, and cover its
  conditions.
- Each one that counts is a recorded, unaided success at that maneuver, and no two have the same time.
- Nothing counts toward a maneuver, so it isn't independent, unless all that it builds on is
  independent, however far down.
- Each one that counts is later than every recorded critical fault in that maneuver or beneath it.
- A critical fault demotes as described above, and leaves every other maneuver as it was.
- A success or a failure changes only its own maneuver's standing, and never an independent one's. Until
  then, an unaided success is counted whenever the prerequisites are independent, and a failure cancels
  just the latest.
- A new attempt is accepted if its maneuver and conditions are known and it isn't out of order. A
  repeated or refused one changes nothing.

The rest is only tested: reading the two files, the report and the effects that it's built from, the
move up to practicing, and that a faithful repeat is ignored and not refused. The tests
also compare the library with a slow model on random schools, and run the command on 100,000
maneuvers and on a log of 400,000 lines.

Nothing can check that a log is true. An observation that's entered again with another time is taken
as a new one.
