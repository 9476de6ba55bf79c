# skills

This program tells a driving instructor which maneuvers a learner can do without help. A school lists
its maneuvers in a curriculum, and the instructor writes each attempt in a lesson log. The command
replays that log, and explains where each maneuver stands on its way from introduced, through
practicing, to independent. It's written in Stet, and can also be used as a [library](#the-library).

The rules that decide a learner's standing are proved, for any curriculum and any attempts. Reading the
files is partly proved, and the report's text is only tested. [What's proved](#whats-proved) says more.

## An example
Run these commands in the project's folder. They build the program, write a curriculum and a log, and
print the report.

```sh
stet build

cat > tmp/school.txt <<'END'
conditions dark traffic

maneuver mirrors
  successes 2

maneuver junction
  successes 2
  builds-on mirrors
  seen-in traffic

maneuver parking
  successes 2
END

cat > tmp/log.txt <<'END'
2027-01-04 09:00 mirrors  success  unaided
2027-01-04 09:10 mirrors  success  unaided
2027-01-04 09:20 junction success  unaided
2027-01-04 09:30 junction success  unaided traffic
2027-01-04 09:40 parking  success  prompted
2027-01-04 09:50 parking  success  unaided
2027-01-04 10:00 parking  success  unaided
2027-01-05 10:00 mirrors  critical assisted traffic note missed a cyclist
END

tmp/main tmp/school.txt tmp/log.txt
```

```text
Can do without help: parking

mirrors: introduced
  Set back by the critical fault in mirrors on 2027-01-05 10:00
  Successes that count: 0 (needs 2)
  Successes that don't count: 2 lost to a critical fault
  Latest note (2027-01-05 10:00): missed a cyclist

junction: practicing
  Set back by the critical fault in mirrors on 2027-01-05 10:00
  Waiting for: mirrors
  Successes that count: 0 (needs 2)
  Still to be seen in: traffic
  Successes that don't count: 2 lost to a critical fault

parking: independent
  Earned on 2027-01-04 10:00, with 2 successes
  Successes that don't count: 1 with help
```

The learner earned all three maneuvers on the first day. The next day's dangerous mistake cost them
mirrors, and also junction, which builds on it. Parking keeps its standing. There's a longer pair of
files in examples/.

## The two files
In both files, words are separated by spaces or commas, and a `#` that begins a word starts a comment.

A **curriculum** lists the conditions that the school tells apart, and then its maneuvers in any
order. Each maneuver needs a `successes` line, and the others are optional:
- `successes` says how many successes it takes, which is at least 2.
- `builds-on` names its prerequisites.
- `seen-in` names the conditions that those successes have to cover.
- `lapse-days` and `lapse-failures` say how many days without practice, or how many failures, make it
  [lapse](#lapses). Each takes one line and a whole number from 1 to 9999.

```text
conditions dark traffic rain

maneuver mirrors
  successes 2

maneuver junction
  successes 3
  builds-on mirrors
  seen-in traffic dark
  lapse-days 90
  lapse-failures 3
```

A **lesson log** is one learner's, with attempts in the order that they happened. A line has a date,
a time and a maneuver, and then either `introduced`, or:
- the outcome: `success`, `failure` (an ordinary mistake) or `critical` (a dangerous one)
- the help: `unaided`, `prompted` (by word or gesture) or `assisted` (with the controls)
- any conditions
- optionally, the word `note` and then free text

```text
2027-01-04 09:00    mirrors introduced
2027-01-04 09:10    mirrors success  prompted
2027-01-04 09:10:40 mirrors success  unaided traffic rain  # seconds tell two in a minute apart
2027-01-04 09:25    mirrors critical assisted traffic note pulled out, missed a cyclist
```

## The command
The command takes the two files, as in `tmp/main [--history] [--on DATE] CURRICULUM LOG`.

With `--history`, it first lists what each attempt did. With `--on 2027-04-05`, it gives the standings
at the end of that day, and refuses the first attempt that's later. The clock is never read, so `--on`
is required if any maneuver has `lapse-days`.

It exits with 1 for a mistake in either file, which it names by line. It then prints no report at all,
since a skipped line might be a critical fault. It exits with 2 for a wrong command line or a file that
can't be read, and with 3 if the report can't be written.

## The rules
One maneuver is *beneath* another if the other builds on it, directly or through others. The other is
then *above* it.

- A maneuver is **introduced** when the log says so, and **practicing** after a success or a failure.
- A success is **clean** if it's unaided, and all the maneuver's prerequisites are already
  independent. Only a clean success counts.
- A maneuver is **earned**, and becomes **independent**, once enough successes count, and each of its
  conditions was present in at least one of them.
- An **ordinary failure** cancels the latest success that counts, along with the conditions that only
  it covered. Once the maneuver is earned, it can only lead to a lapse, or delay a refresher.
- A **critical fault** sends its maneuver back to introduced. Those that build on it, directly or
  through others, drop to practicing if they were earned. All of them lose every success and any
  lapse, and each has to be earned again, prerequisites first. Nothing else changes.
- Failures and critical faults cost the same with help as without.
- A **success with help** doesn't change an earned maneuver's standing, but it's shown, even if the
  maneuver is lapsed or on hold. The report counts those since "Earned on", without ignored repeats, as
  in `Successes with help since then: 20`. In `--history`, each has ` (help was given)` after its effect.
  A row is marked if its maneuver was earned at the time, even if a critical fault has since set it back.
- An observation is **one maneuver at one time**. If it's entered again, it's ignored, and if the two
  entries disagree, the second is refused. Entries have no ids, so one that's typed again with another
  time, even `09:00:20` for `09:00`, is a new observation.

### Lapses
An earned maneuver is **lapsed** by whichever of its limits it meets first, if it has any:
- **`lapse-days N`.** It's kept up by any clean success at it, or at a maneuver that builds on it,
  directly or through others. If the last was on day D, it lapses at the start of day D + N + 1.
- **`lapse-failures N`.** It lapses at its Nth ordinary failure since its own last clean success.

Earned maneuvers above it are **on hold**, unless they've lapsed too. Neither stage is independent. One
that's on hold returns once all beneath it are independent, but its own limits keep running meanwhile.
Unearned maneuvers above it wait, and keep their successes unless those expire.

Two clean successes at a lapsed maneuver, in any conditions, **restore** it. An ordinary failure
between them cancels the first.

The report tallies a maneuver that's lapsed or on hold as it does an independent one, so a refresher
success is in none of the tallies. "Good through" is the last day on which a maneuver will be
independent if there are no further attempts. This is part of a report for a school with limits:

```text
mirrors: lapsed
  Earned on 2027-01-04 09:10, with 2 successes
  Lapsed on 2027-02-04, through lack of practice
  Refresher successes: 1 (needs 2)

junction: on hold
  Earned on 2027-01-04 09:30, with 2 successes
  Waiting for: mirrors

parking: independent
  Earned on 2027-01-04 09:50, with 2 successes
  Good through 2027-02-18
```

### Expiry
If a maneuver has `lapse-days N`, and its own last clean success was on day D, even one that was later
canceled, then at the start of day D + N + 1:
- If it isn't earned, all its successes that count **expire**, along with the conditions that they
  covered. It stays practicing. They're tallied last under "Successes that don't count", as `2 expired`.
- If it's lapsed, any refresher success expires, and is in no tally. The lapse keeps its day and cause.

Those days run even while it waits for a prerequisite. Expiry has no row in `--history`. Without
`lapse-days` of its own, a maneuver's successes never expire.

## Finer points of the files
### Comments
A `#` starts a comment if it begins the line, or comes straight after a space, a tab or a comma. A
comment may hold any `#`, but a line with one inside a word, as in `zone#1` or `unaided# smooth`, is
refused.

### Conditions
A `conditions` line below the first maneuver is refused, since it's `seen-in` that requires a
condition. No condition may be called `introduced`, `success`, `failure`, `critical`, `unaided`,
`prompted`, `assisted` or `note`, in a file or in `Curriculum.new`.

### Notes
A **note** is the rest of its line, up to any comment. It's kept as written, less any spaces, tabs and
commas at its ends, and it can't be empty. It doesn't change how the attempt counts, or whether two
entries agree. But **an unaided success is refused if its note has the word `prompted`, `assisted`,
`failure` or `critical`,** since a line that tells of help or a mistake must never count. For this
check, a note's words are its unbroken runs of the letters A to Z, whatever their case. So `Prompted.`,
`(ASSISTED)`, `non-critical` and `never prompted` are all refused, but `unprompted` and `failures`
aren't. **Other wording isn't caught:** with `needed a prompt` or `took the wheel`, the success counts.

`--history` shows every note at the end of its row. A maneuver's part of the report ends with the note
of the latest attempt at it that has one, leaving out ignored repeats:

```text
  Latest note (2027-01-04 09:25): pulled out, missed a cyclist
```

### Attempts that run on
**An attempt has to begin its line.** Otherwise, joining two logs could hide one in a note or a comment,
if the first log had no final line break. An attempt *starts* with a date, a time, any one word, and
then `success`, `failure` or `critical`. A line of a log is refused if such a start comes after other
text, even in a note or a comment, and even with its date joined to the word before. Only spaces, tabs,
commas and a single `#` may come before it, so an entry can still be commented out. The rule has limits:
- An attempt that runs on from a line with nothing but a `#` looks commented out, and is passed over.
- One whose start is mistyped isn't caught, as with `2027-02-30`, `9:00`, `hill start` or `Critical`.
  Nor is an introduction. Each becomes part of the note or the comment.
- A note or a comment that only quotes the start of an attempt is refused too, and so is an entry
  that's commented out with `##`, or at the end of another entry's line.
- It isn't applied to a curriculum, where whatever runs on from a comment is part of that comment.

### Entries that clash
An entry that clashes with one above it is refused with both lines, since either may be the mistake.
If it's out of order, the other is the nearest attempt that was recorded, so never an introduction or
an ignored repeat. If two entries disagree, it's the line where that observation was first entered.

```text
skills: log.txt, line 5: this attempt happened before the one on line 2, at 2072-01-04 09:10
skills: log.txt, line 5: line 2 says something else about this maneuver at this time
```

## The library
The library is laid out as a program, with its callers beside it in src/. Its main calls are in
src/learner.stet. To try them, save this program as src/sam.stet, and run `stet run src/sam.stet`:

```stet
import ./attempt { Attempt }
import ./curriculum { Curriculum }
import ./day { day_of }
import ./learner { Learner }

fn main() {
  var school = Curriculum.new(["dark", "traffic"])
  school.add("mirrors", successes: 2, lapse_days: 30, lapse_failures: 3)
  school.add("junction", successes: 3, builds_on: ["mirrors"], seen_in: ["traffic"])

  var sam = Learner.new(school)
  start = Clock.now()
  for at in [start, start + 5m] {
    effect = sam.record(Attempt { at, maneuver: "mirrors", outcome: :success, help: :unaided })
    Console.print("{effect}")
  }

  Console.print(sam.independent_maneuvers().join(", "))  // mirrors
  Console.print("{sam.as_of(day_of(start) + 60).skill("mirrors").stage}")  // lapsed
}
```

A `Learner` never reads the clock, so its standings are for the day of its last attempt. **If the
school has `lapse_days`, ask `Learner.as_of` for the day that you mean.** It returns a copy, and
refuses a day that's already past for that learner. `lesson_log.replay` takes a date in the same way.
A day is a number, which comes from `day_of` (in UTC) or a date's `day_number`, and `day_text` writes
one.

`Learner.good_through` gives each maneuver's last good day. `Learner.skill` gives a maneuver's stage,
evidence, lapse and number of expired successes, and `Learner.waiting_for` and
`Skill.missing_conditions` say what it still needs. For text, there are `curriculum_file.read`,
`lesson_log.replay`, `report.standings` and `report.history`. Notes belong to a replay and not to a
`Learner`: each of its steps has a `note`, and `Replay.latest_notes` gives each maneuver's latest.

## What's proved
These are the guarantees that an instructor relies on most. They're proved of the library's standings,
for any curriculum and any attempts, while the report that's written from them is
[only tested](#where-the-proofs-stop).
- **Independence takes evidence.** A learner is only independent at a maneuver with the school's number
  of successes, which cover its conditions, and while they're independent at all that's beneath it.
- **A success with help never counts,** and an observation that's entered twice never counts twice.
- **A critical fault sets back its maneuver and those above it, and no others.** Only later successes
  can earn them back.
- **The school's limits are kept.** A maneuver lapses as soon as it meets one, and a success that has
  expired never counts again.

### The full list
No `Curriculum` has a condition with one of the eight barred names, and `Curriculum.new` refuses
nothing else.

These hold of a `Learner`, for any curriculum and any sequence of attempts and days:
- A maneuver is earned exactly when the successes that count are enough, and cover its conditions.
  It's independent exactly when it's earned, it isn't lapsed, and its prerequisites are independent.
- Each success that counts toward a maneuver is a recorded, unaided success at it, and no two of them
  have the same time.
- Each one that counts is later than every recorded critical fault in that maneuver or beneath it.
- A maneuver is only independent while all beneath it are, and only on hold while one of them is
  lapsed. It only has successes that count while its prerequisites are earned.
- Nothing is earned or refreshed, or gains a success toward either, while a maneuver beneath it is
  lapsed.
- A maneuver lapses, is refreshed and is restored just as described above, and a lapse has the right
  day and cause.
- Successes expire just as described above, and `Skill.expired` counts those that were toward earning
  the maneuver. The days that pass do nothing else but lapse maneuvers and put others on hold.
- An expired success never counts again, toward earning or restoring a maneuver. So after a gap of more
  than its `lapse-days`, one success can do neither.
- With no further attempts, a maneuver is independent through the day that `good_through` gives, and
  never after it. If an independent one has no such day, time alone never takes it away.
- A critical fault demotes as described above, and leaves every other maneuver as it was.
- A success or an ordinary failure changes only its own maneuver, apart from keeping up those beneath
  it, and starting or ending holds. It never changes the successes that earned a maneuver.
- Until a maneuver is earned, every clean success counts and no other does, and a failure cancels
  just the latest success. Any success or failure leaves it at least practicing.
- Independence is only won by an unaided success at that maneuver, or at a lapsed one that had it on
  hold. It's only lost to a critical fault or a lapse, in it or beneath it.
- Until a maneuver is earned back, its setback is blamed on the last critical fault that was in it or
  cost it successes.
- A new attempt is accepted if its maneuver and conditions are known, it isn't out of order, and it
  isn't before a day that `as_of` has moved that learner to.
- A second entry for the same maneuver and time is ignored if it says the same, and refused if not.
- An ignored or refused entry changes nothing, and no recorded attempt is ever forgotten.
- The effect that `record` returns is what happened, down to which success was canceled and which
  maneuvers were set back.

These hold of any **curriculum file** that's accepted:
- The curriculum has just the file's conditions and maneuvers. Each maneuver has just the successes,
  prerequisites, conditions and limits that are written under it, and every line has a known keyword.
- All that's listed under a maneuver is required of it.

These hold of any **lesson log** that's accepted:
- No introduction is passed over. Every other line with words outside a comment is recorded as an
  attempt, just as it's written. The learner's history is those attempts, in order, without the repeats.
- No critical fault is skipped: whatever counts toward its maneuver, or one above it, is later.
- Each success that counts is on a line that says `success unaided`.
- A line with the word `prompted`, `assisted`, `failure` or `critical` after its maneuver never counts
  as a success, and nor does any other entry for that maneuver and time. That covers forms such as
  `Prompted` or `prompted.` in a note, and leaves out comments.
- No word in a note is taken as a condition, and an attempt has a note exactly when its line has one.
- `latest_notes` gives each maneuver's last note on a recorded attempt, if it has one, and no others.
  Each comes with the maneuver and time of the line that it was written on.
- If a day is given, the standings are for that day, and no attempt is later.
- Following what the replay says that each attempt did, and letting successes expire as the days pass,
  gives just the successes that count.

The command prints no report if its curriculum or its log is refused.

### Where the proofs stop
The proofs about the files start from lines that are already split into words. They take Stet's own
libraries as right, for reading dates and times and for sorting the prerequisites. They cover calls
that return: nothing proves that the program never panics, and its indexes and sums are checked at run
time wherever the compiler couldn't show that they're safe.

The rest is only tested:
- **Splitting a file into lines and words,** and dropping its comments. That's compared with a plain
  reader on every text of up to five characters, from nine that matter.
- **That a note's text is what was written.** The proofs say which line a note belongs to, but not
  that it's cut from that line correctly. That's compared with a plain version on those same texts.
- **That a `#` inside a word is refused.**
- **That an attempt that runs on from other text is refused.** Each attempt of a random log is joined
  in turn to the line above it, and none may be lost.
- **That a sound file is accepted, and that a refusal names the right line,** or both lines of a
  clash.
- **That the command requires `--on` if any maneuver has `lapse-days`.** The proof takes on trust the
  code that looks for those limits.
- **That the command passes on the whole of both files and the day,** and exits with the right code.
- **All that the command prints,** including the "Can do without help" line, each maneuver's stage,
  the dates of "Lapsed on" and "Good through", the tallies, where each note is shown, and the
  `--history` list. The proofs are about the library's answers, and not the text made from them.
- **The finer points of a replay:** which attempts it says earned, lapsed, refreshed or restored a
  maneuver, why it says that a success doesn't count, and that it introduces no maneuver that the log
  doesn't mention.

For those, the tests write random schools, with and without limits, and lessons as files. They run the
command on them, and compare all that it prints with a slow model. They also put one bad line at a
random place in either file, compare the library with the model after every entry, and run the command
on 100,000 maneuvers and on a log of 400,000 lines.

Nothing can check that a log is true. An observation that's entered again with another time is taken
as a new one.

## Working on the code
`stet test` runs the tests. A change has to pass `stet prove --thorough`, and then
`stet test --thorough --scripts`. NOTES.md has the rules that must always hold.

Start reading at src/skill.stet, and then src/learner.stet. `stet doc src/learner.stet --code` prints
that file without its proofs or its functions' claims.

| In src/ | What's there |
|-|-|
| attempt.stet, curriculum.stet | What an instructor saw, and what a school requires |
| skill.stet, evidence.stet | One maneuver's standing, and how an attempt changes it |
| learner.stet, learner_passes.stet | The library's calls, and their passes over all the skills |
| practice.stet, day.stet | When each maneuver's days run out, and how days and times are written |
| lines.stet, curriculum_file.stet, log_entry.stet | Reading the two files |
| lesson_log.stet, report.stet | Replaying a log, and explaining it |
| main.stet | The command, which is the only code that reads or prints anything |
| terms/ | The terms that a module's claims use, in a file with that module's name |
| lemmas/ | The lemmas that its proofs use, likewise |
| *.tests, command/ | Each module's tests, and the command's by subject |
| model*.tests | A slow model of the rules and the report, with random files to try it on |

The terms and the model restate the rules on purpose. Don't merge them with the code that they check,
or one slip could change both.
