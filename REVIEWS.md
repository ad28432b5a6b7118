# Reviews

## 2027-01-06, of 15c0b87
Everything below was seen in the built program, on real sockets.

### Bugs
**1. If a running heat's folder is replaced, it overwrites the next heat's scores and blocks its
results.** Put one heat's folder away during its grace period, and start the next under that name:

1. Run `--folder heat --heat r1 --surfer kai --judge ann --grace 3s`, and send `wave kai 1` and
   `horn`.
2. Before the deadline, `mv heat heat1`.
3. On another port, run `--folder heat --heat r2 --surfer lea --judge ann`. It starts in a new
   folder. `wave lea 1` and ann's `score lea 1 8` each get `ok`.
4. Send r1 ann's `score kai 1 5`, which gets `ok`. Then kill r2, and run it again.

*Right:* r2 carries on with lea's 8. r1 either keeps to its own folder or stops with an error.
Nothing that got `ok` may be lost, a feed for another heat never changes this one, and the results
go out once (rules 3, 8 and 4).

*Seen:* r1 puts its own `heat.saved` and `results.txt` in r2's folder, and exits with 0 and no
warning. r2 says "this heat's results are already out". With that file removed, it says that the
folder "holds a heat that was started with --heat r1". lea's 8 is gone. Running r1 again in `heat1`
publishes r1 a second time, as `results missing ann`, without the 5.

It also goes wrong without step 4: r1's deadline puts its results in r2's folder, and r2's `horn`
then gets no reply. r2 exits with 1, "it already exists", and announces nothing. The same happens if
`heat` is a symbolic link that's pointed at a new folder in step 2.

**2. A resent `next` score counts twice if it was first refused, and then given by number.** Use the
surfers kai and lea, and the judge ann. lea has two waves, each scored 7.

1. Before kai's first wave is reported, ann sends `score kai next 9`, and then the same score as
   `score kai 1 9`. Her connection is lost before she reads either reply.
2. The timekeeper sends `wave kai 1` and `wave kai 2`.
3. ann connects again, and resends both lines in their first order, as README.md says to.
4. The timekeeper sends `horn`.

*Right:* ann's one 9 counts once, as SPEC.md and rule 2 say. kai 2 still awaits her, and if she
never scores it, the results are `results missing ann`, with lea's 14.00 ahead of kai's 9.00.

*Seen:* the resent lines get `ok wave 2` and `ok repeated`. At the horn come `results complete` and
`place 1 kai 18.00 from 9.00 9.00`. It's the same if ann read the refusal, gave the number as it
told her to, and later resent all of her lines. NOTES.md says that refused lines and numbered scores
don't mark a `next` line as a resend, but not that this can break rule 2.

### For the owner to decide
README.md or NOTES.md names each of these, and each could hurt a user.
- **The same points twice by `next` are refused,** though the ticket says to take them (NOTES.md's
  open question). With three waves of kai's, ann's `next 0.5`, `next 0.5` and `next 9` get
  `ok wave 1`, a refusal and `ok wave 2`. With bo's 0.5, 1 and 9, kai gets 14.00 in place of 9.75.
  Equal scores are ordinary, and a judge who sends without waiting sees the refusal too late.
- **A withdrawal shifts `next` for slower judges.** With kai 1 and 2 reported, ann gives `next 2`,
  kai 1 is withdrawn, and bo's `next 2` for the same ride goes to wave 2. Both meant 8 for wave 2,
  which gets 5.00 in `results complete`. The ticket asks for this, but no judge is told of a
  withdrawal.
- **A refused change can be taken when it's resent.** `withdraw kai 1 1` (refused) and `wave kai 1`,
  sent twice, leave the wave withdrawn.
- **After the horn, the last score can't be corrected.** `score kai next .75` is published, even
  with `correct kai 1 7.5 1` in the same packet.
- **A horn on a second connection can overtake waves.** Of 999 waves that were sent first on the
  other connection, without waiting for replies, 624 counted.
- **Anyone who can reach the port can sound the horn.** And with `ulimit -n 64`, 100 silent
  connections made the next save fail, which stopped the collector.
- **Moving `results.txt` out of the folder** makes a later run publish again.

### Tried, with nothing wrong
- 500 random heats against a separate model, with up to four surfers and six judges, every kind of
  line, resends, ties, `--drop-high-low` and kills. Each kind of reply and all results agreed.
- Odd points, numbers, names and durations, bytes that aren't UTF-8, lines around 4,096 bytes, a
  first line for another heat, and the collector's own lines sent back to it.
- A saved heat cut at each length, altered at each byte, and doubled; one from the build before
  `next`; a folder that's linked, in use or deleted; a restart after the deadline; and `nohup`.
- Six surfers with 999 waves each, and seven judges at once, by `next` and with 200-byte names. That
  took 2 s, and no other reply waited over 0.22 s. Floods from one judge didn't delay the results,
  and blank lines from 200 strangers delayed replies by 0.4 s.

Power cuts, a full disk and changes of date weren't tried.
