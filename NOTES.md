# Notes

## Rules that must always hold
1. Nobody is called independent at a maneuver without the school's number of successes at it, which
   between them cover every condition that it requires.
2. Nobody is called independent at a maneuver that's lapsed. Nor are they independent at one, or earn
   or refresh anything at it, unless they're already independent at all that's beneath it.
3. A learner who has met the requirements is independent, and stays so until a critical fault or a
   lapse, in that maneuver or beneath it.
4. An attempt with help never counts as a success. Nor does any line that says `prompted`, `assisted`,
   `failure` or `critical` after its maneuver, outside a comment. In a note, a word is a run of the
   letters A to Z, in any case.
5. An observation that's entered twice counts once.
6. A critical fault takes independence away from its maneuver and from all that build on it,
   directly or through others, and changes nothing else.
7. Nothing from before a critical fault helps to earn back what it set back.
8. An expired success never helps to earn or restore a maneuver.
9. "Good through" is exact: with no further attempts, the maneuver is independent on that day, and
   not on the next.
10. All that a curriculum file lists under a maneuver is required of it, or the file is refused.
11. No word is dropped from either file unless it's in a comment that is set off from the words
    before it, and no attempt is silently lost by running on from a note's or a comment's text.
12. No word in a note is ever taken as a condition.
13. A note is only shown with the maneuver and time that it was written for.
14. When an entry in a log is refused for clashing with another, the message names both lines.

## Other rules
These are the ones that neither SPEC.md nor README.md gives.

### Standings
- An attempt at a maneuver introduces it, so the log needn't. Until then it's "not introduced".
- A success ahead of a prerequisite isn't saved for later.
- Successes beyond the number needed still count while a condition is missing.
- A critical fault doesn't change the stage of a maneuver above it that isn't earned. If that
  maneuver's successes have all expired, the fault isn't said to set it back.
- A clean success keeps up what's beneath its maneuver, even if it later expires, or a failure or a
  critical fault at that maneuver takes it away.
- A lapse keeps its first day and cause until the maneuver is restored, whatever limit is met meanwhile.
- A first refresher success is kept if something beneath it lapses, until it expires.
- The whole log is judged by the curriculum as it is now, so a new requirement reaches back.

### Reading the files
- Any of Unicode's line breaks ends a line, such as a lone CR or U+2028, so that a comment can't hide
  an entry that's shown below it.
- A no-break space, or any other that isn't ASCII, is part of a word. So it doesn't set off a comment,
  and a `#` straight after one is refused.
- Names are matched exactly, case included, and a condition that the curriculum doesn't list is refused.
- A limit is read as `successes` is, so `+30` and `030` are 30.
- Times have no zone.
- Attempts at different maneuvers may have the same time, and are then taken in the order written.
- An introduction's time isn't used, so one that's dated after `--on` is still noted.
- A log doesn't name its learner, so two learners' logs that are joined are taken as one's.

### Refusals
- An attempt that's out of order is refused and not sorted, since a fault with a mistyped date would
  move to where it costs nothing. Put a late entry in its place in the log. A repeat may be anywhere.
- An unknown prerequisite or condition, or too few successes, is reported at the maneuver's heading.
- A mistake in the curriculum is reported ahead of a missing `--on`, and one in the log isn't.
- An unaided success with a barred word in its note is refused wherever it is, even as a repeat or
  ahead of a prerequisite. The message gives the first such word, in lower case.
- A line with an attempt that runs on, and with another mistake too, is refused for the other one.

### The report and `--history`
- The report keeps the curriculum's order, except that prerequisites written below a maneuver are
  moved ahead of it, in the order that its `builds-on` lists them.
- A restored maneuver keeps its "Earned on" line, and its count of failures since then.
- Expired successes stay tallied as expired, even after a critical fault or once the maneuver is earned.
- "Good through" may be after the year 9999, and then has a year of five digits.
- A lapse through lack of practice isn't an attempt, so it has no line in `--history`.
- In `--history`, a note comes two spaces after its row's last word, and isn't lined up in a column.
- A tab inside a note is printed as it is. Any other control character or direction mark is printed
  as U+FFFD, so that a note can't control the terminal.
