# Notes

## Open questions
- **May a judge correct a score?** The spec only speaks of resending. Here the first score stands,
  since a delayed resend couldn't be told from a correction.
- **May the timekeeper report a wave late?** Here "before the horn" means earlier on the
  timekeeper's feed. If a wave could still be reported after the horn, the results could never go
  out as soon as the known waves are scored.
- **Do feeds have to prove who they are?** The spec doesn't say so, and here they don't.

## Rules that must always hold
1. A wave begun before the horn counts, even if its scores come after the horn. One begun later
   never does.
2. A judge's score for a wave counts once, however often it's sent.
3. A score or a wave that was answered with `ok` is never lost or changed, even by a power cut.
4. The results go out once: as soon as the horn has sounded and every counting wave is fully
   scored, or else at the grace deadline. Nothing moves that deadline.
5. The results name every judge whose score is missing, and no other.
6. Nobody is ranked below a surfer whose best two waves add up to less.
7. A slow, silent or broken feed never holds up the other feeds or the results.
