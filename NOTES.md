# Notes

## Open questions about the spec
**Should `--history` mark help at a maneuver that was earned, but has been set back since?** The ticket
asks for ` (help was given)` on the successes with help since "Earned on", and a critical fault removes
or moves that date. Those rows are marked too, since they would otherwise look unaided. They're in none
of the report's counts.

## Rules that must always hold
1. Nobody is called independent at a maneuver without the school's number of successes at it, which
   between them cover every condition that it requires.
2. Nobody is independent at a maneuver, or earns anything toward it, unless they're already
   independent at all that it builds on.
3. An attempt with help never counts.
4. An observation that's entered twice counts once.
5. A critical fault takes independence away from its maneuver and from all that build on it,
   directly or through others, and changes nothing else.
6. Nothing from before a critical fault helps to earn back what it set back.
7. A learner who has met the requirements is independent, and stays so until a critical fault or a
   lapse, in that maneuver or beneath it.
8. All that a curriculum file lists under a maneuver is required of it, or the file is refused.
9. No word is dropped from either file unless it's in a comment that is set off from the words
   before it.
10. A line that says `prompted`, `assisted`, `failure` or `critical` after its maneuver, outside a
    comment, never counts as a success. In a note, a word is a run of the letters A to Z, in any case.
11. When an entry is refused for clashing with another, the message names both lines.
12. While a maneuver is lapsed, neither it nor anything above it is called independent, and nothing
    above it is earned or refreshed.
13. "Good through" is exact: with no further attempts, the maneuver is independent on that day, and
    not on the next.
14. No word in a note is ever taken as a condition.
15. A note is only shown with the maneuver and time that it was written for.
16. No attempt is silently lost by running on from a note's or a comment's text.
17. An expired success never helps to earn or restore a maneuver.

## Other rules
- A success ahead of a prerequisite doesn't count, and isn't saved for later.
- A maneuver needs at least 2 successes.
- A mistake costs the same with help as without.
- An observation is one maneuver at one time, and entries have no ids. So one that's typed again with
  another time, even `09:00:20` for `09:00`, is a new one.
- The library is laid out as a program, with its callers beside it in src/.
- One bad line in either file means no report at all, since a skipped line might be a critical fault.
- Any of Unicode's line breaks ends a line, such as a lone CR or U+2028, so that a comment can't hide
  an entry that's shown below it.
- An attempt that's out of order is refused and not sorted, since a fault with a mistyped date would
  move to where it costs nothing. Put a late entry in its place in the log. A repeat may be anywhere.
- `Learner.record` knows of no lines, so its refusals only say which kind of clash it was.
- Attempts at different maneuvers may have the same time, and are then taken in the order written.
- Times have no zone, and dates aren't compared with the clock.
- An introduction's time isn't used, so one that's dated after `--on` is still noted.
- An attempt at a maneuver introduces it, so the log needn't. Until then it's "not introduced".
- A critical fault doesn't change the stage of a maneuver above it that isn't earned.
- Successes beyond the number needed still count while a condition is missing.
- Names are matched exactly, case included, and a condition that the curriculum doesn't list is refused.
- An unknown prerequisite or condition, or too few successes, is reported at the maneuver's heading.
- A no-break space, or any other that isn't ASCII, is part of a word. So it doesn't set off a comment,
  and a `#` straight after one is refused.
- The report keeps the curriculum's order, except that prerequisites written below a maneuver are
  moved ahead of it, in the order that its `builds-on` lists them.
- A clean success keeps up what's beneath its maneuver, even if it later expires, or a failure or a
  critical fault at that maneuver takes it away.
- A lapse keeps its first day and cause until the maneuver is restored, whatever limit is met meanwhile.
- A first refresher success is kept if something beneath it lapses, until it expires.
- Expired successes stay tallied as expired, even after a critical fault or once the maneuver is earned.
  A fault beneath a maneuver whose successes have all expired isn't said to set it back.
- A restored maneuver keeps its "Earned on" line, and its count of failures since then.
- A lapse through lack of practice isn't an attempt, so it has no line in `--history`.
- A limit is read as `successes` is, so `+30` and `030` are 30.
- A mistake in the curriculum is reported ahead of a missing `--on`, and one in the log isn't.
- "Good through" may be after the year 9999, and then has a year of five digits.
- An unaided success with a barred word in its note is refused wherever it is, even as a repeat or
  ahead of a prerequisite. The message gives the first such word, in lower case.
- A tab inside a note is printed as it is. Any other control character or direction mark is printed
  as U+FFFD, so that a note can't control the terminal.
- In `--history`, a note comes two spaces after its row's last word, and isn't lined up in a column.
- A line with an attempt that runs on, and with another mistake too, is refused for the other one.
- A log doesn't name its learner, so two learners' logs that are joined are taken as one's.
- The whole log is judged by the curriculum as it is now, so a new requirement reaches back.
