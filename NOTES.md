# Notes

## Open questions
- **May a judge correct a score?** The spec only speaks of resending. Here the first score stands,
  since a delayed resend couldn't be told from a correction.
- **May the timekeeper report a wave late?** Here "before the horn" means earlier on the
  timekeeper's feed. If a wave could still be reported after the horn, the results could never go
  out as soon as the known waves are scored.
- **Do feeds have to prove who they are?** The spec doesn't say so, and here they don't.

## Rules that must always hold
1. A wave begun before the horn counts, even if its scores come after the horn. One begun later
   never does.
2. A judge's score for a wave counts once, however often it's sent.
3. A score or a wave that was answered with `ok` is never lost or changed, even by a power cut.
4. The results go out once: as soon as the horn has sounded and every counting wave is fully
   scored, or else at the grace deadline. Nothing moves that deadline.
5. The results name every judge whose score is missing, and no other.
6. Nobody is ranked below a surfer whose best two waves add up to less.
7. A slow, silent or broken feed never holds up the other feeds or the results.

## Other rules
- Equal totals are split by the best wave, then the next best, and so on, and any scored wave beats
  none. Surfers who are still level share a place.
- Every score goes into the average, with none dropped as highest or lowest. A half rounds up, and
  totals add the rounded averages.
- A line's time is when the collector reads it. A new score that's read at the deadline or later is
  refused.
- A wave's reminders come at whole intervals after it was reported. A judge who isn't connected
  misses that turn.
- Setting the machine's date while it runs doesn't move the deadline, even at a later restart,
  unless it crashes before it has saved the change, which takes about a second. Between runs it goes
  by the date, so time spent stopped uses up the grace period. If the date has gone back between
  them, the wait is at most one more grace period.
- A later run needs the same surfers and judges. Its `--grace` applies only if the horn is yet to
  sound.
- `results.txt` is what marks a heat as published. A crash just after it's written can leave the
  feeds and standard output without the results, and a later run won't send them.
- A name is one word of at most 200 bytes, and is matched exactly.
- Blank lines get no reply, and a line with no line ending is refused. A wrong first line, or one of
  over 4,096 bytes anywhere (counting its ending), ends the connection.
- A feed may have several connections, and each gets its reminders and the results. Beyond 256 in
  all, whoever has the most loses their oldest. If over 128 ended connections haven't hung up when
  a new one comes, the oldest are reset, and may miss their last replies.
- A connection is dropped if over 4 MB of replies and reminders are waiting for it, or if it reads
  nothing for a minute while output waits. At the end, feeds get 5 seconds to take the results,
  however long those are.
