# Reviews

## 2027-01-06: independent review

### What was tried
- The spec against the code clause by clause, each claim for what it permits, and the 15 guards.
- 3,000 random schools and logs, with ties and repeats, through the built command, against a model
  written afresh from README.md. Every stage agreed. `stet test --for 5m` found nothing.
- Each gap that README.md or NOTES.md names. The results are below.
- Odd times (years 0000 and 9999, 24:00, fractions, zones) and odd text (no-break spaces, accents,
  escapes, Latin-1, joined files, empty files). A full disk, a closed output, a folder, a link, and
  the report fed back as a log.
- The library from a caller: README.md's example, extreme arguments, and forging a `Learner`.
- Size. 2,000 maneuvers or conditions take under 0.1 s, and 300 maneuvers with 100,000 attempts take
  0.2 s. Time grows with the square at sizes that no school has: 4 s for a fault in each of 50,000
  maneuvers, and 30 s for one maneuver that needs 50,000 conditions.

### Bugs
1. **A learner is called independent without a condition that's written under the maneuver.**

   ```text
   conditions dark rain
   maneuver night-driving
     successes 2
     conditions dark
   ```

   With two unaided successes by day, the command printed `Can do without help: night-driving` and
   exited with 0. It should require the dark or refuse the file. "Conditions" is the spec's own word
   for what a maneuver must be seen in, so a school could easily write this. NOTES.md named the gap.

   Fixed: a `conditions` line below the first maneuver is refused.

### For the owner to decide
Each of these was tried, and left as it was. The first three could call a learner independent too soon.

The owner has since decided them all. 2 and 3 are fixed, and the refusal in 4 now names both lines.
The rest stay as they're built, and NOTES.md has them as rules.
1. **Should an entry have an id?** A success at `09:00` that's typed again as `09:00:20` counts twice,
   with no warning. So does a form that's sent twice to an app that stamps it with the clock. The
   other way round, two real failures that are both logged at `09:02` cost one success, though the
   report does list the second as ignored. An id would settle these, if it's never typed anew.
2. **Should `#` start a comment in the middle of a word?** `builds-on route#1 mirrors` is read as
   `builds-on route`. If the heading is `maneuver route#1` too, the file is accepted without mirrors.
   Asking for a space before `#` would refuse a line that ends in `unaided# smooth`, which works today.
3. **May a condition be called `prompted` or `assisted`?** If a school lists one, then
   `success unaided prompted` counts. Those two names could be refused.
4. **Should dates in the future be refused?** After a success that's mistyped as 2072, every attempt
   in 2027 is refused, even a critical fault. The command names the later, sound line. In the library,
   the learner keeps their standing until the caller builds a new `Learner` without the bad entry.
   Refusing the date would need a clock and a time zone.
5. **Does a success count at the very time that its prerequisite is earned?** It does if its line is
   second, and not if it's first. That's right for two attempts in one minute, but arbitrary for one
   attempt that showed both maneuvers.
6. **Should other projects be able to add the library?** `stet add` refuses this folder, since it's
   laid out as a program. A caller has to live in src/, as README.md's example does.

## 2027-01-06: second review, after lapses and notes

### What was tried
- 10,000 random schools and logs, with limits, ties, repeats, notes and mixed separators and line
  endings, through the built command, against a model written afresh. Every report agreed, and so did
  each `--history` row's effect and note.
- Notes that look like conditions, comments, entries or the word `note`, and notes and names with
  accents, emoji, escapes, odd spaces and line breaks. Odd times and `--on` dates, limits that end
  around the year 10000, and each gap that README.md or NOTES.md names.
- Joined, empty and Latin-1 files, a link, a full disk, and the report fed back as a log.
- The library from a caller: README.md's example, extreme days, and an attempt before an `as_of` day.
- Size. Each of these took under 1 s: 500,000 notes, 500,000 repeats, a 9 MB note, and 100,000
  attempts with lapses in a chain of 2,000 maneuvers, or among 300 that each build on all before.

### Bugs
None found.

### For the owner to decide
Each was seen, and follows from a ticket, README.md or NOTES.md. All but 3 and 6 could leave a learner
called independent who shouldn't be.

The owner has since decided them all. 1, 2 and 4 are fixed, and the rest stay as they're built.
1. **Should a note be able to swallow a critical fault?** If two logs are joined by `cat`, and the
   first ends in a note with no final line break, the second one's first entry joins that note:

   ```text
   2027-01-04 09:00 mirrors success unaided
   2027-01-04 09:10 mirrors success unaided
   2027-01-04 09:20 junction failure unaided note stalled2027-01-05 10:00 mirrors critical assisted
   ```

   The command prints `Can do without help: mirrors`, and exits with 0. The only sign is junction's
   latest note. A comment there hides the fault with no sign at all. With neither, the line is refused.
2. **Should `prompted.` or `Prompted` get past rule 10?** `success unaided note had to be prompted.`
   counts, and can earn independence, but it's refused without the full stop. Notes are sentences, so
   capitals and punctuation will be common.
3. **Should a harmless note stop the whole report?** `success unaided note no failure today`, `note
   never prompted` and `note power assisted steering` each exit with 1, though the ticket says that an
   attempt counts as it would without its note. This is NOTES.md's open question. Settle it with 2,
   since the check now stops some sound notes and passes some that tell of help.
4. **Should a first refresher success expire?** With `lapse-days 30`, one success on 2027-03-01 and one
   on 2032-03-01 restore a lapsed maneuver.
5. **Should a success that was lost to a critical fault still keep up what's beneath it?** Mirrors has
   `lapse-days 30`, and was last practiced on 2027-01-04. A success at junction on 2027-02-03, with a
   critical fault there five minutes later, keeps mirrors independent through 2027-03-05.
6. **Should ` #` end a note?** `note exit #2 missed` is shown as `exit`, with no warning.
7. **Should the library insist on a day, as the command does?** With `lapse_days: 30`, a log from 2020
   and no date, `lesson_log.replay` and `report.standings` give `Can do without help: mirrors`, with
   no "As of" line. Only "Good through 2020-01-31" shows that the answer is old.

## 2027-01-06: third review, where the second didn't look

### What was tried
- Damaged files. 30,000 random schools and logs, with lines dropped, doubled, swapped, joined, cut or
  mistyped, through the built command, against a checker written afresh. They agreed on which to
  refuse, the line at fault, both lines of a clash, each circle of prerequisites, and the report's order.
- One change for the worse. In 4,000 more, one attempt or one requirement at a time was made worse or
  stricter. With no limits, that never made a learner independent. With limits it can, as in 1 below.
- The library, on 3,000 learners with ties and dates around 1970. Calling `as_of` each day, jumping to
  the day and rebuilding from `history` all agreed, and each `good_through` was exact.
- Each example file cut at every byte, a log replaced while it's read, slow and named pipes, a reader
  that waits 70 s, UTF-16, a byte order mark or NULs inside a log, odd file names and odd options.
- Every Unicode character in a note, but `#` and the line breaks. Only controls, direction marks and
  128 private-use characters (from U+10FE80) are printed as U+FFFD.
- Size. Each took about 2 s or less: a circle of 100,000 maneuvers, and 100,000 attempts with 2,000
  at each time, with 5,000 prerequisites, or with every other one failing under 2,000 conditions. A
  file's size has no limit, so with an endless one the command runs until it's killed.

### Bugs
None found.

### For the owner to decide
Each was seen, and follows from a ticket, README.md or NOTES.md. The first four could leave a learner
called independent who shouldn't be.

The owner has since decided them all. 1 and 2 are fixed, and the rest stay as they're built.
1. **Should `lapse-days` also expire the successes toward earning a maneuver?** They never expire, so
   a worse record can get a better standing. With `successes 2` and `lapse-days 30`, and
   `--on 2027-01-04`, this log leaves junction lapsed:

   ```text
   2020-01-04 09:00 junction success unaided
   2020-01-04 09:10 junction success unaided
   2027-01-04 09:00 junction success unaided
   ```

   But change the second line to `prompted`, or raise the school to `successes 3`, and the command
   prints `Can do without help: junction`. Likewise, one drive in the dark in 2020 still meets
   `seen-in dark`. Settle it with the second review's 4, which asks the same of a refresher.
2. **Should needing help show, once a maneuver is earned?** After junction is earned, 20 lines of
   `success assisted` in a row leave it independent, even with `lapse-failures 2`. The report has no
   sign of them, though it counts ordinary failures. `--history` has no column for help, so each row
   says `success  still independent`, just as an unaided one does.
3. **Should the report say what an earned maneuver required?** A curriculum that's cut off just before
   its last line, `seen-in dark`, is still sound. Two successes by day then earn the maneuver, and its
   part of the report looks just as it would if the dark had been required and seen.
4. **Should a log name its learner?** If Sam's log and Kim's later one are joined, and each has one
   success, they earn the maneuver between them, with exit 0.
5. **Should a new requirement reach back?** If a school adds a prerequisite beneath an earned maneuver,
   all its old successes become "ahead of a prerequisite". They stay so once the new one is earned.
6. **Should the library's days be the school's, and not UTC's?** After a success at
   `2027-01-04T16:40:00-08:00`, `as_of` for 2027-01-04 is refused as already past, and `lapse_days: 3`
   is good through 2027-01-08. A log with that local time would give 2027-01-07. README.md says that
   `day_of` is in UTC, but its example passes `Clock.now()`, as a caller in any zone might.
