# heat-buzzer

heat-buzzer collects the judges' scores during one heat of a surfing contest. It listens to the
timekeeper and to every judge at once, and reminds any judge who is slow. After the horn, it
publishes a ranking by each surfer's best two waves, and exits.

A wave counts if it was begun before the horn, even if its scores come later. The results go out as
soon as the horn has sounded and every score is in. If some are still missing when a grace period
ends, the results go out then, and name the missing judges.

## Running a heat
Build the collector, and start it before the heat begins:

    stet release -o out/heat-buzzer
    out/heat-buzzer --folder heat1 --heat r1 --listen 127.0.0.1:7700 \
      --surfer kai --surfer lea --judge ann --judge bo --judge cy --grace 20s

Then play the timekeeper and the judges, in bash in another terminal. Every line gets `ok`.

    feed() { { printf '%s\n' "$@" >&3; head -n $# <&3; } 3<> /dev/tcp/127.0.0.1/7700; }
    feed 'timekeeper r1' 'wave kai 1' 'wave lea 1'
    feed 'judge ann r1' 'score kai 1 7' 'score lea 1 6'
    feed 'judge bo r1' 'score kai 1 8' 'score lea 1 6.5'
    feed 'judge cy r1' 'score kai 1 8'
    feed 'timekeeper r1' horn

Twenty seconds after the horn, the collector gives up on cy's score for lea, and prints the results:

    results missing cy
    place 1 kai 7.67 from 7.67
    place 2 lea 6.25 from 6.25
    wave kai 1 7.67
    wave lea 1 6.25 missing cy
    end

| Option | What it does |
|-|-|
| `--folder` | The heat is saved here. Use a new folder for each heat. |
| `--listen` | The timekeeper and the judges connect here. |
| `--surfer`, `--judge` | Give one of these for each surfer and each judge. |
| `--heat` | This names the heat, and every feed then has to give the name. |
| `--grace` | It waits this long for scores after the horn. The default is 2m. |
| `--remind-every` | It asks this often for a missing score. The default is 15s. |
| `--drop-high-low` | A wave with four or more scores leaves one highest and one lowest out of its average. This needs at least four judges. |

**Nothing checks who a feed really is,** so only listen on a network that you trust.

**Give each heat a name of its own,** or a `horn` that's resent to the next heat on the same port
ends that heat.

## The results
The results go to `results.txt` in the folder, and then to standard output and every connected feed.
They begin with `results complete` if no score is missing. The collector exits when the feeds have
all hung up, or after five seconds.

A wave's score is the average of the judges' scores. It needs them from at least half of the judges,
or it's listed as `unscored` and earns nothing. Equal totals are split by the best wave, then the
next best, and so on. Surfers who are still level share a place.

A wave that was scored doesn't count if the timekeeper didn't report it before the horn, or withdrew
it. It gets a line before `end`, so that someone can look into it. So does each wave that's still
withdrawn, and each correction:

    uncounted kai 2 scored by ann bo
    withdrawn kai 2
    corrected kai 1 by cy from 0.75 to 7.50

## Feeds
A feed is a TCP connection that sends lines. The first says who it is, and ends with the heat's name
if it has one. If that line is wrong, it's refused, the connection ends, and nothing on it counts.

| First line | Then | Meaning |
|-|-|-|
| `timekeeper HEAT` | `wave SURFER N` | This surfer has begun their Nth wave, from 1 to 999. |
| | `withdraw SURFER N K` | Treat that wave as never reported. |
| | `restore SURFER N K` | Count it again, as if reported now. This only works before the horn. |
| | `horn` | The heat is over. |
| `judge NAME HEAT` | `score SURFER N POINTS` | Give that wave 0 to 10 points, with up to two decimal places. |
| | `score SURFER next POINTS` | Give them to the next wave that awaits this judge. |
| | `correct SURFER N POINTS K` | Replace this judge's own score for that wave. |

K numbers one feed's changes to one wave, from 1 to 10, so that they're safe to resend. Each judge
has their own count, and the timekeeper's covers withdrawing and restoring together. The results go
out the moment they're due, so **after the horn, the last score can't be corrected.**

Each line is answered in order, with `ok`, `ok wave N`, `ok repeated`, `ok held` or
`refused: REASON`. A score or a correction is held if its wave doesn't count just now. Between
replies, a judge may get `remind SURFER N`.

After a lost connection, connect again and resend what wasn't answered, in its first order.
Resending a line that was accepted changes nothing, but one that was refused may be taken the second
time. Keep both sides of a connection open, since a feed that closes only its sending side gets its
replies and is then hung up on, with no more reminders and no results.

### Scoring with `next`
With `next`, the collector picks that surfer's lowest-numbered wave that counts and that this judge
hasn't scored, and answers `ok wave N`. It's then as if the judge had typed N. If there's no such
wave, the line is refused, and never held.

**Judges should check the N in `ok wave N`.** `next` passes over a withdrawn wave, and judges aren't
told of a withdrawal. So a slower judge's `next` score for that ride goes to the following wave.

**A judge can't use `next` for points that they've already given that surfer,** whether by `next`,
by number or by `correct`, since such a line looks just like a resend. If the refusal names the wave
that you meant, that wave got those points. If not, give your wave's number before you use `next`
for that surfer again:

    score kai next 7      ok wave 1
    score kai next 8.5    ok wave 2
    score kai next 7      refused: that score already went to wave 1. If this one is for ...
    score kai 3 7         ok

## Stopping and carrying on
Everything is saved in the folder before it gets an `ok`. After Ctrl-C, a crash or a power cut, run
the same command to carry on. If the results are due by then, they go out at once, even if the next
heat has taken the port.

Time spent stopped uses up the grace period, but a machine's sleep doesn't. **Check the date before
you restart,** since only the date can tell how long the collector was stopped. If it has jumped
forward, the results can go out at once.

The exit code is 0 once the results are out, and 2 for a bad command line. It's 1 for any other
failure, such as a full disk, a damaged `heat.saved`, or a folder whose results are already out.

## Rare cases
- **If in doubt, go by `results.txt`.** A signal or a closed standard output can give another exit
  code even though the results are out. A crash just after that file is written, or a disk error at
  its last sync, can leave the feeds and standard output without them, and a later run won't send
  them.
- A date that goes wrong after the horn costs the judges no time, if it's put right before you
  restart. Any other jump forward between runs counts as time spent stopped. That includes a date
  that's still wrong, and putting right one that was already behind at the horn.
- The timekeeper and each judge may have eight connections, and a ninth costs them their oldest.
  Lines on different connections may be taken out of order. So a timekeeper with two has to wait for
  a line's reply before it sends on the other, or a wave may land on the wrong side of the horn.
- The collector can have over 500 files open. If `ulimit -Hn` allows fewer, a feed that leaks
  connections may stop it.
- A heat that an earlier build saved without a checksum still opens, so damage to it may go
  unnoticed.

NOTES.md has the rules that must always hold, and the finer points.

## What's proved
The proofs begin once a line has been read, and take Stet's own library on trust. src/rules.stet
names the rules for lines.

**Waves and scores**
- A surfer's wave that's reported before the horn counts until it's withdrawn. No wave starts to
  count after the horn.
- A judge's first score for a wave that counts, given by number, is taken until the deadline. Only
  that judge's own lines can set or change it, and a judge can't report a wave or sound the horn.
- With the next K, a wave that counts can be withdrawn, or its score corrected, until the results
  are due. From then on no line changes anything.
- A `next` score goes to the lowest wave that awaits it, and the answer names that wave. Points that
  the judge has already given that surfer are refused.
- Resending an accepted line changes nothing, whatever has come since.
- A first line is only accepted if it gives this heat's name, or none if it has none.

**The ranking**
- A wave has an average exactly when at least half of the judges have scored it. The average takes
  each score once, as last corrected, less any that `--drop-high-low` leaves out.
- With that option and four or more scores, no one judge can pull an average outside the range of
  the others' scores.
- Every surfer's total is the sum of their own best two waves that count. A higher total gets a
  better place, and surfers share a place exactly when their waves have the same averages.

**Reminders and the results**
- A missing score is due a reminder at each whole interval after its wave began to count, and no
  other score is. The collector never plans to wake later than that.
- The results are due exactly when the horn has sounded and either every counting wave is fully
  scored or the deadline has come.
- The first horn puts the deadline one grace period away, and no line or later run moves it. By its
  own clock, no run sets out to wait for scores beyond it.
- A run publishes at most once, only when the results are due, and to the file first. It never takes
  up a heat if it finds `results.txt` there.
- The first line says `complete` if no score is missing, and otherwise names exactly the judges who
  lack one.
- There's a line for each wave that was scored and doesn't count, for each wave that's still
  withdrawn, and for each correction.

**Saving**
- A wave, a horn, a score or a change is only accepted if the heat then holds it, and no reply
  leaves until a synced save of that heat has succeeded.
- A saved heat reads back as it was, and a run keeps all that it loaded. A heat that this build
  saved is never taken up if any one byte is altered, or if it's cut short.
- A run opens one folder to write in, once, and writes only through that open folder.

## What's only tested
These have tests, but no proof.

- **Reading.** Options and lines are read correctly, and a right first line is accepted. Each line
  reaches the rules in order, with the right time and the right sender.
- **Wording.** Replies say the right thing. After their first line, the results have the right words
  and numbers, in the right order, with no extra lines.
- **Time.** Reminders and the results do go out, and on time, even if a restart can't listen. The
  collector's clock tells the right time through restarts and changes of date.
- **Connections.** No feed holds up another. A wrong first line ends its connection, the limits on
  connections are kept, and each feed gets its five seconds at the end.
- **Failures.** Nothing that got `ok` is lost, and nothing is published twice, through signals,
  crashes, power cuts and disk faults. A run reports a damaged heat, and leaves its folder alone.
- **The folder.** A run uses the folder that `--folder` named, keeps to it if it's renamed or
  deleted, and finds a `heat.saved` that's a link.

The tests in src/scenes/ play the feeds against the whole program, on a simulated clock, disk and
network. src/model.tests compares generated heats, of up to four surfers and five judges, with a
plain model. test/run.py tries the built program with real sockets and signals, with feeds that
misbehave, and with 999 waves for each of six surfers.

To check it all, run `stet prove --thorough`, and then `stet test --thorough --scripts`.
