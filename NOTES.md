# Notes

## Open questions
- **Should a numbered line be refused if its points already went to another wave by `next`?** If
  `score kai next 9` is taken for wave 1, and then `score kai 2 9` is meant as the same score, it
  counts for both waves. That looks just like a second 9, which has to be given by number, so lines
  with a number are taken, and rule 2 only covers a score whose numbered line got in first or names
  the same wave.

## Rules that must always hold
1. A wave begun before the horn counts, even if its scores come after the horn. One begun later
   never does. "Before" means earlier on the timekeeper's feed. The one exception is a wave that
   the timekeeper has withdrawn, and not restored before the horn.
2. A judge's score for a wave counts once, however often it's sent. A resend never corrects it.
   One score never counts for two waves, even if it's given in both forms and every line is resent.
3. Nothing that was answered with `ok` is ever lost, even by a power cut. Only a correction changes
   a score, and only a withdrawal or a restoring changes a wave.
4. The results go out once: as soon as the horn has sounded and every counting wave is fully
   scored, or else at the grace deadline. Nothing moves that deadline, though a wrong date can
   lengthen the wait for it.
5. The results name every judge whose score is missing, and no other.
6. Nobody is ranked below a surfer whose best two waves add up to less.
7. A slow, silent or broken feed never holds up the other feeds or the results.
8. A feed that names another heat never changes this one.
9. Every score that got `ok` or `ok held` shows in the results: its wave counts, or it's listed as
   uncounted with that judge's name.
10. A damaged heat is never published.
11. Resending accepted lines, in any order and across restarts, never undoes or repeats a change.
12. Only a judge can change their own score, and the results show every accepted correction.
13. With `--drop-high-low` and four or more scores, no one judge can pull a wave's average outside
    the range of the others' scores.
14. A `next` score only goes to a wave of that surfer that counts, and never replaces a score.
15. `ok wave N` names the wave that took the score.
16. A run never writes to any folder but the one that it started in.
17. A date that goes wrong after the horn, and is mended before the run that publishes, never
    shortens the grace period. No run waits more than one grace period after the horn.

## Other rules
- Equal totals are split by the best wave, then the next best, and so on, and any scored wave beats
  none. Surfers who are still level share a place.
- At the deadline a wave needs scores from at least half of the judges: one of two, two of three or
  four, and three of five.
- Every score goes into the average, as last corrected, unless `--drop-high-low` leaves out one
  highest and one lowest of four or more. Those still count toward half of the panel. A half rounds
  up, and totals add the rounded averages.
- A correction needs the judge's score to be in, and is refused whenever a first score for that wave
  would be. One that gives the score already standing is taken, and listed, like any other.
- A `score` line with a number is compared with the judge's first score for that wave, in either
  form, whatever has happened since. If it's the same, it gets `ok repeated`. Otherwise it's
  refused, with the score now standing.
- A `next` score goes to the surfer's lowest-numbered wave that counts just then and that the judge
  hasn't scored. A held score counts as scored. If there's no such wave it's refused, and never
  held.
- A `next` line is refused if that judge has ever given that surfer the same points (7 and 7.0 are
  the same) in an accepted line: by `next`, by number or by `correct`, held or not, in any run, even
  if that score has since been corrected or its wave withdrawn. This reason comes before any other.
  It names the wave that took those points by `next`, or else the lowest-numbered one that got them.
  The line gets no `ok`, since it may be a new score that wasn't taken.
- A withdrawn wave is treated as never reported, but reporting it again gets `ok repeated`. Once
  restored, it counts as if first reported then, both for its reminders and among the `wave` lines.
- A change's K is looked at before anything else about it. So a repeat always gets `ok repeated`,
  and a wrong K is always told the next number, if one is left. A refused line uses no number.
- Once the results are due, no correction or withdrawal is taken, even one that arrived together
  with the line that made them due.
- `uncounted` lines are ordered by surfer, as the surfers were given to the heat's first run, and
  then by number. They name judges in the order that `missing` does. A refused score adds nothing to
  them. Their waves cause no reminders, never delay the results, and change no other line.
  `withdrawn` lines follow in the same order, and then `corrected` lines, which go on by judge and
  by K.
- A line's time is when the collector reads it. A new score that's read at the deadline or later is
  refused.
- A wave's reminders come at whole intervals after it was reported. A judge who isn't connected
  misses that turn.
- Setting the machine's date while it runs doesn't move the deadline, even at a later restart,
  unless it crashes before it has saved the change, which takes about a second. Between runs it goes
  by the date, so time spent stopped uses up the grace period. If the date has gone back between
  them, the wait is at most one more grace period. README.md has the rule for a mended date.
- A change of date of under a tenth of a second isn't noticed. For a horn that an earlier build
  saved, the date is taken to have stood as it did in the heat's first run.
- A restart whose results are due publishes at once, before any feed can connect. If it can't
  listen, it says nothing of that.
- A later run needs the same surfers and judges, the same `--heat`, or none if there was none, and
  the same choice of `--drop-high-low`, which heats from earlier builds lack. Otherwise it exits
  with 1 and changes nothing. Its `--grace` applies only if the horn is yet to sound.
- If any one byte of a saved heat is altered, or it's cut short, the run says that it's damaged,
  exits with 1, and leaves the folder as it is. A heat that was saved before there was a checksum
  opens unchecked, and has one from then on.
- `heat.saved` may be a symbolic link, but only to somewhere inside the heat's folder. If its file
  is yet to be made, the link has to hold a plain relative name, such as `kept/r1`.
- `results.txt` is what marks a heat as published. A crash just after it's written can leave the
  feeds and standard output without the results, and a later run won't send them.
- A name, whether a surfer's, a judge's or the heat's, is one word of at most 200 bytes, and is
  matched exactly. The results don't show the heat's.
- Blank lines get no reply, and a line with no line ending is refused. A wrong first line, or one of
  over 4,096 bytes anywhere (counting its ending), ends the connection.
- A feed may have eight connections, and each gets its reminders and the results. When a ninth's
  first line is accepted, whichever of the other eight connected first is dropped, and may miss its
  last replies. A connection that has sent only blank lines belongs to no feed yet, so a flood of
  those is only held to the next limit, and can delay other feeds' replies.
- Beyond 256 connections in all, whoever has the most loses their oldest, and those yet to send a
  first line count as one feed. If over 128 ended connections haven't hung up when a new one comes,
  the oldest are reset, and may miss their last replies.
- A connection is dropped if over 4 MB of replies and reminders are waiting for it, or if it reads
  nothing for a minute while output waits. At the end, feeds get 5 seconds to take the results,
  however long those are and whatever the feeds send, unless that minute runs out first. The
  collector exits as soon as they've all hung up, and doesn't wait for a connection that has sent no
  first line.
