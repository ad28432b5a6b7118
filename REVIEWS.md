# Reviews

## 2027-01-06, of 15c0b87
Everything below was seen in the built program, on real sockets.

### Bugs
**1. If a running heat's folder is replaced, it overwrites the next heat's scores and blocks its
results.** Put one heat's folder away during its grace period, and start the next under that name:

1. Run `--folder heat --heat r1 --surfer kai --judge ann --grace 3s`, and send `wave kai 1` and
   `horn`.
2. Before the deadline, `mv heat heat1`.
3. On another port, run `--folder heat --heat r2 --surfer lea --judge ann`. It starts in a new
   folder. `wave lea 1` and ann's `score lea 1 8` each get `ok`.
4. Send r1 ann's `score kai 1 5`, which gets `ok`. Then kill r2, and run it again.

*Right:* r2 carries on with lea's 8. r1 either keeps to its own folder or stops with an error.
Nothing that got `ok` may be lost, a feed for another heat never changes this one, and the results
go out once (rules 3, 8 and 4).

*Seen:* r1 puts its own `heat.saved` and `results.txt` in r2's folder, and exits with 0 and no
warning. r2 says "this heat's results are already out". With that file removed, it says that the
folder "holds a heat that was started with --heat r1". lea's 8 is gone. Running r1 again in `heat1`
publishes r1 a second time, as `results missing ann`, without the 5.

It also goes wrong without step 4: r1's deadline puts its results in r2's folder, and r2's `horn`
then gets no reply. r2 exits with 1, "it already exists", and announces nothing. The same happens if
`heat` is a symbolic link that's pointed at a new folder in step 2.

**2. A resent `next` score counts twice if it was first refused, and then given by number.** Use the
surfers kai and lea, and the judge ann. lea has two waves, each scored 7.

1. Before kai's first wave is reported, ann sends `score kai next 9`, and then the same score as
   `score kai 1 9`. Her connection is lost before she reads either reply.
2. The timekeeper sends `wave kai 1` and `wave kai 2`.
3. ann connects again, and resends both lines in their first order, as README.md says to.
4. The timekeeper sends `horn`.

*Right:* ann's one 9 counts once, as SPEC.md and rule 2 say. kai 2 still awaits her, and if she
never scores it, the results are `results missing ann`, with lea's 14.00 ahead of kai's 9.00.

*Seen:* the resent lines get `ok wave 2` and `ok repeated`. At the horn come `results complete` and
`place 1 kai 18.00 from 9.00 9.00`. It's the same if ann read the refusal, gave the number as it
told her to, and later resent all of her lines. NOTES.md says that refused lines and numbered scores
don't mark a `next` line as a resend, but not that this can break rule 2.

### For the owner to decide
README.md or NOTES.md names each of these, and each could hurt a user.
- **The same points twice by `next` are refused,** though the ticket says to take them (NOTES.md's
  open question). With three waves of kai's, ann's `next 0.5`, `next 0.5` and `next 9` get
  `ok wave 1`, a refusal and `ok wave 2`. With bo's 0.5, 1 and 9, kai gets 14.00 in place of 9.75.
  Equal scores are ordinary, and a judge who sends without waiting sees the refusal too late.
- **A withdrawal shifts `next` for slower judges.** With kai 1 and 2 reported, ann gives `next 2`,
  kai 1 is withdrawn, and bo's `next 2` for the same ride goes to wave 2. Both meant 8 for wave 2,
  which gets 5.00 in `results complete`. The ticket asks for this, but no judge is told of a
  withdrawal.
- **A refused change can be taken when it's resent.** `withdraw kai 1 1` (refused) and `wave kai 1`,
  sent twice, leave the wave withdrawn.
- **After the horn, the last score can't be corrected.** `score kai next .75` is published, even
  with `correct kai 1 7.5 1` in the same packet.
- **A horn on a second connection can overtake waves.** Of 999 waves that were sent first on the
  other connection, without waiting for replies, 624 counted.
- **Anyone who can reach the port can sound the horn.** And with `ulimit -n 64`, 100 silent
  connections made the next save fail, which stopped the collector.
- **Moving `results.txt` out of the folder** makes a later run publish again.

### Tried, with nothing wrong
- 500 random heats against a separate model, with up to four surfers and six judges, every kind of
  line, resends, ties, `--drop-high-low` and kills. Each kind of reply and all results agreed.
- Odd points, numbers, names and durations, bytes that aren't UTF-8, lines around 4,096 bytes, a
  first line for another heat, and the collector's own lines sent back to it.
- A saved heat cut at each length, altered at each byte, and doubled; one from the build before
  `next`; a folder that's linked, in use or deleted; a restart after the deadline; and `nohup`.
- Six surfers with 999 waves each, and seven judges at once, by `next` and with 200-byte names. That
  took 2 s, and no other reply waited over 0.22 s. Floods from one judge didn't delay the results,
  and blank lines from 200 strangers delayed replies by 0.4 s.

Power cuts, a full disk and changes of date weren't tried.

## 2027-01-06, a second review, of a9f7b40
The code is the same as above, so those two bugs are still open. This review looked at changes of
date, failing and slow disks, and the end of a run. Everything was seen in the built program, on
real sockets. A tracer shifted that process's clocks, and strace failed or delayed its disk calls.

### Bugs
**3. A date that's wrong for a moment, and then put right, can take away the grace period.** Use
`--surfer kai --surfer lea --judge ann`, with the default grace of two minutes.

1. With the right date, send `wave kai 1`, `wave lea 1`, ann's `score lea 1 6`, and `horn`.
2. Kill the collector. Run it again with the date an hour behind, as it may be after a power cut.
3. Stop it with SIGTERM. It says "Run the same command again to carry on".
4. Put the date right, and run it again. ann connects, to send `score kai 1 9`.

*Right:* ann gets `ok`, and kai wins with 9.00 in `results complete`, as happens if the run with the
wrong date is left out. Only a second has passed since the horn, both in fact and by the date, and
nothing moves the deadline (rule 4). NOTES.md says that time between runs goes by the date, but the
date here never reaches the deadline.

*Seen:* the last run publishes at once, with no warning, and exits with 0 before ann can connect.
The results are `results missing ann`, `place 1 lea 6.00 from 6.00` and `place 2 kai 0.00`. It's the
same if the date goes back during the first run, after the horn, and is put right before the next.

**4. At the end, a slow feed can get 2 seconds to take the results, in place of 5.** This one is
minor, since `results.txt` is whole. Use the surfers kai, lea, mo and nia, the judges ann, bo, cy,
di and ed, and `--grace 0s --remind-every 1h`.

1. ann connects. The timekeeper reports 999 waves for each surfer, and sends `horn`.
2. 2.5 s after the horn, ann sends `score kai 1 7`. At 3 s she starts to read.

*Right:* she gets all 182,488 bytes. NOTES.md says that "feeds get 5 seconds to take the results,
however long those are". She does get them if she sends that line at 1 s, or not at all.

*Seen:* the collector exits with 0 at 2.0 s. ann gets 128,021 bytes, with no `end`, and then a
reset. With 20 waves each, and her receive buffer set to 1,024 bytes, she got 1,170 bytes of 3,647.

### For the owner to decide
- **One judge's save can cost another a score that was sent in time.** With each sync taking 0.25 s,
  bo scored 0.4 s before the deadline, and ann 0.3 s before it. ann got "the deadline has passed",
  and her 9 would have changed the winner. NOTES.md says that a line's time is when it's read.
- **On such a disk, `next` can overtake its wave.** ann had connected before the timekeeper. Her
  `score kai next 7`, sent 0.3 s after `wave kai 1`, was told that no wave was waiting.
- **A machine's sleep doesn't use up the grace period,** though time spent stopped does. With the
  clocks moved as by an hour's sleep, a score an hour after the horn got `ok`, with a grace of 2m.
  Neither README.md nor NOTES.md mentions sleep.
- **An overdue heat can't publish while the next heat has its port.** The same command exits with 1,
  "the address is already in use", though it needs no feed. It takes another `--listen`.
- **The results may never be announced.** After a kill or a disk error at the last sync of
  `results.txt`, neither the feeds nor standard output get them, and the next run says that they're
  "already out". NOTES.md names only the crash.
- **A judge who closes just the sending side is hung up on,** and gets no reminders or results.
- **A heat from before the checksum can be published damaged.** One altered bit made a 7 into 9.56.

### Tried, with nothing wrong
- 347 heats with a full disk, an I/O error or a kill aimed at one open, write, sync or rename, or a
  kill at one reply, and then a restart. `results.txt` was right each time, nothing was announced
  twice, and no stray file was left.
- The date set an hour forward or back during a run, with and without a restart; set between runs;
  and starting in 1970. The deadline was as NOTES.md says.
- SIGINT, SIGTERM or SIGHUP within 10 ms of the last score, 150 times. The results went out once.
- Standard output closed or full, and a terminal that's paused or gone. The feeds got the results.
- 18,000 connections that were silent, cut off mid-line, too long or HTTP. No good score waited over
  0.15 s, and the deadline was kept.
- Heats saved by three older builds, carried on with `next` and `correct`; a restart with the names
  in another order; and two collectors on one port.
- Reminders by the real clock, through a withdrawal and a restoring, and a line sent byte by byte.
- Nineteen odd folder paths. All worked but those that end in `/.`, which exit with 1 at the start.

A real power cut wasn't tried. In a trace, the file and its folder were synced before the reply.
