# Notes

## Rules that must always hold
1. A wave begun before the horn counts, even if its scores come after the horn. One begun later
   never does. "Before" means earlier on the timekeeper's feed. The one exception is a wave that
   the timekeeper has withdrawn, and not restored before the horn.
2. A judge's score for a wave counts once, however often it's sent. A resend never corrects it.
   One score never counts for two waves, even if it's given in both forms and every line is resent.
   The limit is that a line with a number is taken even if the same points went to another wave by
   `next`. If `score kai next 9` went to wave 1, `score kai 2 9` is a second 9, whatever was meant.
3. Nothing that was answered with `ok` is ever lost, even by a power cut. Only a judge's own
   correction changes their score, and only a withdrawal or a restoring changes a wave.
4. The results go out once: as soon as the horn has sounded and every counting wave is fully
   scored, or else at the grace deadline.
5. The results name every judge whose score is missing, and no other.
6. Nobody is ranked below a surfer whose best two waves add up to less.
7. A slow, silent or broken feed never holds up the other feeds or the results.
8. A feed that names another heat never changes this one.
9. Every score that got `ok` or `ok held` shows in the results: its wave counts, or it's listed as
   uncounted with that judge's name. Every accepted correction shows too.
10. A damaged heat is never published. If any one byte of a saved heat is altered, or it's cut
    short, the run says that it's damaged, exits with 1, and leaves the folder as it is. The limit
    is a heat saved before there was a checksum, which opens unchecked and has one from then on.
11. Resending accepted lines, in any order and across restarts, never undoes or repeats a change.
12. With `--drop-high-low` and four or more scores, no one judge can pull a wave's average outside
    the range of the others' scores.
13. A `next` score only goes to a wave of that surfer that counts, and never replaces a score.
    `ok wave N` names the wave that took it.
14. A run never writes to any folder but the one that it started in, even if that's renamed, or a
    link to it is pointed elsewhere. If it's deleted, the next save fails, and its line gets no
    `ok`.
15. Nothing moves the deadline. A wrong date can lengthen the wait for it, but no run waits more
    than one grace period after the horn. A date that goes wrong after the horn, and is mended
    before the run that publishes, never shortens the grace period.

## Other rules
### Lines
- A line's time is when the collector reads it. A new score that's read at the deadline or later is
  refused. Once the results are due, no correction or withdrawal is taken, even one that arrived
  together with the line that made them due.
- A `score` line with a number is compared with the judge's first score for that wave, in either
  form, whatever has happened since. If it's the same, it gets `ok repeated`. Otherwise it's
  refused, with the score now standing.
- For `next`, a wave with a held score counts as scored. Points count as already given (7 and 7.0
  are the same) if any accepted line had them: held or not, in any run, even if that score has since
  been corrected or its wave withdrawn. That refusal comes before any other. It names the wave that
  took those points by `next`, or else the lowest that got them. The line gets no `ok`, since it may
  be a new score that wasn't taken.
- A correction needs the judge's score to be in, and is refused whenever a first score for that wave
  would be. One that gives the score already standing is taken, and listed, like any other.
- Reporting a withdrawn wave again gets `ok repeated`. Once restored, it counts as if first reported
  then, both for its reminders and among the `wave` lines.
- A change's K is looked at before anything else about it. So a repeat always gets `ok repeated`,
  and a wrong K is always told the next number, if one is left. A refused line uses no number.
- A name, whether a surfer's, a judge's or the heat's, is one word of at most 200 bytes, and is
  matched exactly. The results don't show the heat's, but a wrong first line's refusal does.
- Blank lines get no reply, and a line with no line ending is refused. A line of over 4,096 bytes
  (counting its ending) ends the connection.

### Results
- Scores that `--drop-high-low` leaves out still count toward half of the panel. An average is
  rounded to the nearest hundredth, with a half going up, and totals add the rounded averages. In
  splitting equal totals, any scored wave beats none. A place is one more than the number of surfers
  ahead.
- `uncounted` lines are ordered by surfer, as the surfers were given to the heat's first run, and
  then by number. They name judges in the order that `missing` does. A refused score adds nothing to
  them. Their waves never delay the results, and change no other line. `withdrawn` lines follow in
  the same order, and then `corrected` lines, which go on by judge and by K.

### Restarts
- A later run needs the same surfers and judges, the same `--heat`, or none if there was none, and
  the same choice of `--drop-high-low`, which heats from earlier builds lack. Otherwise it exits
  with 1 and changes nothing. Its `--grace` applies only if the horn is yet to sound.
- A restart whose results are due publishes at once, before any feed can connect. If it can't
  listen, it says nothing of that.
- A date that's set during a run isn't taken for time spent stopped, unless the run crashes before
  it has saved the change, which takes about a second. A change of under a tenth of a second isn't
  noticed. A run that starts between the horn and the deadline, as the date stood when the horn
  sounded, waits for missing scores at least until that deadline. For a horn that an earlier build
  saved, the date is taken to have stood as it did in the heat's first run.
- `heat.saved` may be a symbolic link, but only to somewhere inside the heat's folder. If its file
  is yet to be made, the link has to hold a plain relative name, such as `kept/r1`.
- `results.txt` is what marks a heat as published.

### Connections
- Each of a feed's connections gets its reminders and the results. A judge who isn't connected
  misses that turn of reminders, and several turns that fall due together make one.
- When the first line of a feed's ninth connection is accepted, whichever of the other eight
  connected first is dropped, and may miss its last replies. A connection that has sent only blank
  lines belongs to no feed yet, so a flood of those is only held to the next limit, and can delay
  other feeds' replies.
- Beyond 256 connections in all, whoever has the most loses their oldest, and those yet to send a
  first line count as one feed. If over 128 ended connections haven't hung up when a new one comes,
  the oldest are reset, and may miss their last replies.
- A connection is dropped if over 4 MB of replies and reminders are waiting for it, or if it reads
  nothing for a minute while output waits. At the end, feeds get 5 seconds to take the results,
  however long those are and whatever the feeds send, unless that minute runs out first. The
  collector doesn't wait for a connection that has sent no first line.
