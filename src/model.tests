// Plays generated heats against the real main, and compares what it publishes, and when, with a
// plain model. The model is written from the spec, and calls none of the program's code.
import server/scenarios {
  HostProcess, close, power_loss, read_file, remove_file, start_command, wait, write_bytes,
}
import ./main

type Surfer = kai | lea | kaia | mo  // One name begins with another.
type Judge = ann | bo | cy | di | ed
type HeatName = r2 | r22 | r3  // So does one of these.
type PanelSize = Int where 1 <= it <= 5
type SurferCount = Int where 1 <= it <= 4
type Number = Int where 1 <= it <= 3
type Tenths = Int where 0 <= it <= 100
data Ride { surfer: Surfer, number: Number }
data Mark { ride: Ride, judge: Judge, tenths: Tenths }
data Correction { mark: Mark, k: Int }
type Verb = withdraw | restore
data Ruling { ride: Ride, verb: Verb, k: Int }

type Step =
  | wave(Ride)
  | score(Mark)
  | scored_wave(Ride, [Tenths; 5])          // so that generated heats often have waves to rank
  | partly_scored_wave(Ride, [Tenths?; 5])  // and waves on either side of half the panel
  | scores_only(Ride, [Tenths?; 5])         // and waves that are never reported
  | same_for_all(Number, Tenths)            // and ties
  | horn
  | pause  // One fits in the grace period, and two don't.
  | power_cut
  | stray(HeatName?, StrayLine)  // from a feed that's meant for this other heat
  | correct(Mark, k: Number)
  | rule(Ride, Verb, k: Number)
  // These choose among what's been accepted, since the two above are usually refused.
  | correct_one(choice: u8, Tenths, k: Number?)  // With no k, it gives the next.
  | rule_on_one(choice: u8, Verb, k: Number?)
  | withdraw_and_restore(choice: u8)
  | resend(choices: [u8; 4])
  | score_next(Surfer, Judge, Tenths)
  // Every judge sends these for a surfer who has had a wave. They're often the same points twice.
  | all_score_next(choice: u8, tenths: [Number; 2])
  | repeat_as_next(choice: u8)  // the points of a score or a correction that's been accepted

type StrayLine = wave(Ride) | score(Mark) | horn
type Steps = List<Step> where it.size <= 16

data Model {
  name: HeatName?,
  surfers: List<Surfer>,
  judges: List<Judge>,
  drops_extremes: Bool,
  rides: List<Ride> = [],
  withdrawn: List<Ride> = [],
  marks: List<Mark> = [],
  next_marks: List<Mark> = [],  // those of the marks that were given by `next`
  corrections: List<Correction> = [],
  rulings: List<Ruling> = [],
  // Each line that got an ok, with who sent it and how the reply to a resend has to begin.
  accepted: List<(Text, Text, Text)> = [],
  pauses_since_horn: Int? = none,
}

fn Model.first_mark(self, ride: Ride, judge: Judge) -> Tenths? {
  @marks.first_where(mark => mark.ride == ride and mark.judge == judge)?.tenths
}

// The judge's first score, and then each correction.
fn Model.history(self, ride: Ride, judge: Judge) -> List<Tenths> {
  marks = @marks + @corrections.map(correction => correction.mark)
  marks.filter(mark => mark.ride == ride and mark.judge == judge).map(mark => mark.tenths)
}

fn Model.next_correction(self, mark: Mark) -> Int { max(@history(mark.ride, mark.judge).size, 1) }
fn Model.next_ruling(self, ride: Ride) -> Int { 1 + @rulings.count(each => each.ride == ride) }

fn Model.missing(self, ride: Ride) -> List<Judge> {
  @judges.filter(judge => @first_mark(ride, judge) is none)
}

fn Model.is_over(self) -> Bool {
  pauses = @pauses_since_horn else return false
  pauses >= 2 or @rides.all(ride => @missing(ride).is_empty())
}

// In hundredths.
fn Model.average(self, ride: Ride) -> Int? {
  var tenths = @judges.filter_map(judge => @history(ride, judge).last())
  if tenths.size < @missing(ride).size { return none }
  if @drops_extremes and tenths.size >= 4 {
    _ = tenths.remove(try tenths.find_max_by(each => each))
    _ = tenths.remove(try tenths.find_min_by(each => each))
  }

  (F64(tenths.sum(each => each * 10)) / F64(tenths.size)).round().to_int()
}

// The total, followed by each wave's average from the best down.
fn Model.merit(self, surfer: Surfer) -> List<Int> {
  averages = @rides.filter(ride => ride.surfer == surfer).filter_map(ride => @average(ride))
  best_first = averages.sorted().reversed()
  var merit: List<Int> = [best_first.first_items(2).sum()]
  merit.extend(best_first)
  merit
}

fn points(hundredths: Int) -> Text { "{hundredths / 100}.{(hundredths % 100).zero_pad(2)}" }

fn Model.results(self) -> Text {
  late = @judges.filter(judge => @rides.any(ride => @missing(ride).has(judge)))
  var text = if late.is_empty() { "results complete" } else { "results missing" }
  for judge in late { text.add(" {judge.name}") }

  // Those who share a place are listed in the lineup's order.
  order = @surfers.reversed().sorted_by(surfer => @merit(surfer)).reversed()
  var place = 0
  for index, surfer in order {
    merit = @merit(surfer)
    if index == 0 or merit != @merit(order[index - 1]) { place = index + 1 }
    text.add("\nplace {place} {surfer.name} {points(merit[0])}")
    if merit.size > 1 { text.add(" from") }
    for average in merit[1..].first_items(2) { text.add(" {points(average)}") }
  }

  for ride in @rides {
    average = @average(ride).map(each => points(each)) else "unscored"
    text.add("\nwave {ride.surfer.name} {ride.number} {average}")
    if not @missing(ride).is_empty() { text.add(" missing") }
    for judge in @missing(ride) { text.add(" {judge.name}") }
  }

  for surfer in @surfers {
    for number in 1..=3 {
      ride = Ride { surfer, number }
      scorers = @judges.filter(judge => @first_mark(ride, judge) is not none)
      if @rides.has(ride) or scorers.is_empty() { continue }
      text.add("\nuncounted {surfer.name} {number} scored by")
      for judge in scorers { text.add(" {judge.name}") }
    }
  }

  text + @changes() + "\nend\n"
}

fn Model.changes(self) -> Text {
  var withdrawn = "", corrected = ""
  for surfer in @surfers {
    for number in 1..=3 {
      ride = Ride { surfer, number }
      if @withdrawn.has(ride) { withdrawn.add("\nwithdrawn {surfer.name} {number}") }
      for judge in @judges {
        history = @history(ride, judge).map(tenths => points(tenths * 10))
        for k in 1..history.size {
          corrected.add("\ncorrected {surfer.name} {number} by {judge.name}")
          corrected.add(" from {history[k - 1]} to {history[k]}")
        }
      }
    }
  }

  withdrawn + corrected
}

fn Model.may_score(self, ride: Ride) -> Bool {
  @rides.has(ride) or (@pauses_since_horn is none and @surfers.has(ride.surfer))
}

// These take a line, and return how its reply has to begin.
fn Model.begin(edit self, ride: Ride) -> Str {
  if @rides.has(ride) or @withdrawn.has(ride) { return "ok repeated\n" }
  if @pauses_since_horn is not none or not @surfers.has(ride.surfer) { return "refused: " }
  @rides.push(ride)
  "ok\n"
}

fn Model.sound_horn(edit self) -> Str {
  if @pauses_since_horn is not none { return "ok repeated\n" }
  @pauses_since_horn = 0
  "ok\n"
}

fn Model.score(edit self, mark: Mark) -> Str {
  if @first_mark(mark.ride, mark.judge) is some(first) {
    return if first == mark.tenths { "ok repeated\n" } else { "refused: " }
  }

  if not @may_score(mark.ride) { return "refused: " }
  @marks.push(mark)
  if @rides.has(mark.ride) { "ok\n" } else { "ok held\n" }
}

fn Model.score_next(edit self, surfer: Surfer, judge: Judge, tenths: Tenths) -> Text {
  given = @marks + @corrections.map(correction => correction.mark)
  for mark in @next_marks + given.sorted_by(each => each.ride.number) {
    if mark.ride.surfer == surfer and mark.judge == judge and mark.tenths == tenths {
      return went_to("{mark.ride.number}")
    }
  }

  if not @surfers.has(surfer) { return "refused: that surfer isn't" }
  owed = @rides.filter(ride => ride.surfer == surfer and @missing(ride).has(judge))
  ride = owed.min_by(each => each.number) else return "refused: no wave "
  @marks.push(Mark { ride, judge, tenths })
  @next_marks.push(Mark { ride, judge, tenths })
  "ok wave {ride.number}\n"
}

fn went_to(number: Str) -> Text { "refused: that score already went to wave {number}. " }

fn wrong_k(next: Int) -> Text {
  if next > 10 { "refused: " } else { "refused: your next change to that wave is number {next}\n" }
}

fn Model.correct(edit self, correction: Correction) -> Text {
  mark = correction.mark
  if @corrections.has(correction) { return "ok repeated\n" }
  if correction.k != @next_correction(mark) or correction.k > 10 {
    return wrong_k(@next_correction(mark))
  }

  if @first_mark(mark.ride, mark.judge) is none or not @may_score(mark.ride) { return "refused: " }
  @corrections.push(correction)
  if @rides.has(mark.ride) { "ok\n" } else { "ok held\n" }
}

fn Model.rule(edit self, ruling: Ruling) -> Text {
  ride = ruling.ride
  if @rulings.has(ruling) { return "ok repeated\n" }
  if ruling.k != @next_ruling(ride) or ruling.k > 10 { return wrong_k(@next_ruling(ride)) }
  match ruling.verb {
    :withdraw => {
      at = @rides.find(ride) else return "refused: "
      @withdrawn.push(@rides.remove(at))
    }
    :restore => {
      at = @withdrawn.find(ride) else return "refused: "
      if @pauses_since_horn is not none { return "refused: " }
      @rides.push(@withdrawn.remove(at))
    }
  }

  @rulings.push(ruling)
  "ok\n"
}

fn start_collector(model: Model) -> HostProcess {
  var command = "--folder heat --listen 127.0.0.1:8090 --remind-every 2m"
  if model.name is some(heat) { command.add(" --heat {heat.name}") }
  for surfer in model.surfers { command.add(" --surfer {surfer.name}") }
  for judge in model.judges { command.add(" --judge {judge.name}") }
  if model.drops_extremes { command.add(" --drop-high-low") }

  // After the horn, this option mustn't matter.
  command.add(if model.pauses_since_horn is none { " --grace 5m" } else { " --grace 1h" })
  process = start_command(command)
  wait(1s)
  process
}

fn greeting(who: Str, heat: HeatName?) -> Text {
  if heat is some(named) { "{who} {named.name}" } else { who }
}

fn wave_line(ride: Ride) -> Text { "wave {ride.surfer.name} {ride.number}" }

fn score_line(mark: Mark) -> Text {
  "score {mark.ride.surfer.name} {mark.ride.number} {points(mark.tenths * 10)}"
}

// Sends one line on a connection of its own.
fn Model.say(edit self, who: Str, line: Str, reply: Str) {
  heard = write_bytes("feed", "{greeting(who, @name)}\n{line}\n", 1s).body
  expect heard.starts_with("ok\n{reply}")
  close("feed")
  if reply.starts_with("ok") {
    again = reply.trim().strip_prefix("ok wave ").map(went_to) else "ok repeated\n"
    @accepted.push_unique((who, line, again))
  }
}

fn Model.send_correction(edit self, mark: Mark, k: Int) {
  reply = @correct(Correction { mark, k })
  line = "correct {mark.ride.surfer.name} {mark.ride.number} {points(mark.tenths * 10)} {k}"
  @say("judge {mark.judge.name}", line, reply)
}

fn Model.send_ruling(edit self, ride: Ride, verb: Verb, k: Int) {
  reply = @rule(Ruling { ride, verb, k })
  @say("timekeeper", "{verb.name} {ride.surfer.name} {ride.number} {k}", reply)
}

fn choose<T: Copy>(items: [T], choice: u8) -> T? {
  if items.is_empty() { none } else { items[Int(choice) % items.size] }
}

// The stray gets one refusal, even if it goes on to name the right heat.
fn send_stray(other: HeatName?, line: StrayLine, heat: HeatName?) {
  (who, text): (Text, Text) = match line {
    :wave(ride) => ("timekeeper", wave_line(ride))
    :score(mark) => ("judge {mark.judge.name}", score_line(mark))
    :horn => ("timekeeper", "horn")
  }

  script = "{greeting(who, other)}\n{text}\n{greeting(who, heat)}\n{text}\n"
  heard = write_bytes("stray", script, 1s)
  expect heard.body.starts_with("refused: ") and heard.body.count("\n") == 1 and heard.is_closed()
  if heat is some(named) { expect heard.body.contains(named.name) }
  close("stray")
}

// Takes the step in both the model and the collector.
fn play(step: Step, edit model: Model, edit process: HostProcess) {
  if model.is_over() { return }
  match step {
    :wave(ride) => model.say("timekeeper", wave_line(ride), model.begin(ride))
    :score(mark) => if model.judges.has(mark.judge) {
      model.say("judge {mark.judge.name}", score_line(mark), model.score(mark))
    }
    :scored_wave(ride, [a, b, c, d, e]) =>
      play(:partly_scored_wave(ride, [a, b, c, d, e]), edit model, edit process)
    :partly_scored_wave(ride, marks) => {
      play(:wave(ride), edit model, edit process)
      play(:scores_only(ride, marks), edit model, edit process)
    }
    :scores_only(ride, marks) => for index, judge in Judge.all {
      tenths = marks[index] else continue
      play(:score(Mark { ride, judge, tenths }), edit model, edit process)
    }
    :same_for_all(number, tenths) => for surfer in copy model.surfers {
      play(:scored_wave(Ride { surfer, number }, [tenths; 5]), edit model, edit process)
    }
    :horn => model.say("timekeeper", "horn", model.sound_horn())
    :pause => {
      wait(200s)
      model.pauses_since_horn = model.pauses_since_horn.map(pauses => pauses + 1)
    }
    :power_cut => {
      power_loss()
      process = start_collector(model)
    }
    :stray(other, line) => if other != model.name { send_stray(other, line, model.name) }
    :correct(mark, k) => if model.judges.has(mark.judge) { model.send_correction(mark, k) }
    :rule(ride, verb, k) => model.send_ruling(ride, verb, k)
    :correct_one(choice, tenths, k) => if choose(model.marks, choice) is some(mark) {
      model.send_correction(
        Mark { ..mark, tenths },
        k.map(given => Int(given)) else model.next_correction(mark),
      )
    }
    :rule_on_one(choice, verb, k) => if choose(model.rides + model.withdrawn, choice)
        is some(ride) {
      model.send_ruling(ride, verb, k.map(given => Int(given)) else model.next_ruling(ride))
    }
    :withdraw_and_restore(choice) => if choose(model.rides, choice) is some(ride) {
      for verb in Verb.all {
        if not model.is_over() { model.send_ruling(ride, verb, model.next_ruling(ride)) }
      }
    }
    // The model isn't told, since a resent line mustn't change anything.
    :resend(choices) => for choice in choices {
      (who, line, reply) = choose(model.accepted, choice) else break
      model.say(who, line, reply)
    }
    :score_next(surfer, judge, tenths) => if model.judges.has(judge) {
      line = "score {surfer.name} next {points(tenths * 10)}"
      model.say("judge {judge.name}", line, model.score_next(surfer, judge, tenths))
    }
    :repeat_as_next(choice) => if choose(
      model.corrections.map(each => each.mark) + model.marks,
      choice,
    ) is some(mark) {
      play(:score_next(mark.ride.surfer, mark.judge, mark.tenths), edit model, edit process)
    }
    :all_score_next(choice, marks) => if choose(model.rides + model.withdrawn, choice)
        is some(ride) {
      for tenths in marks {
        for judge in Judge.all {
          play(:score_next(ride.surfer, judge, tenths), edit model, edit process)
        }
      }
    }
  }

  expect process.stdout() == if model.is_over() { model.results() } else { "" }
}

// Whether a reader of the results can tell that this score was taken.
fn shows(results: Str, mark: Mark) -> Bool {
  ride = "{mark.ride.surfer.name} {mark.ride.number}"
  results.lines().any(line => {
    is_named = line.words().has(mark.judge.name)
    line.starts_with(if is_named { "uncounted {ride} " } else { "wave {ride} " })
  })
}

// Plays the steps and then the end of the heat, and returns the results.
fn play_heat(
  surfers: SurferCount,
  judges: PanelSize,
  steps: [Step],
  name: HeatName? = none,
  drops_extremes: Bool = false,
) -> Text {
  var model = Model {
    name,
    surfers: Surfer.all[..surfers],
    judges: Judge.all[..judges],
    drops_extremes,
  }

  scenarios.run(main.main, autostart: false, () => {
    var process = start_collector(model)
    for step in steps + [:horn, :pause, :pause] { play(step, edit model, edit process) }
    expect process.wait_for_exit(10s) == 0
    for mark in model.marks { expect shows(process.stdout(), mark) }
  })

  model.results()
}

test "the collector agrees with a plain model" (
  name: HeatName?,
  surfers: SurferCount,
  judges: PanelSize,
  drops_extremes: Bool,
  first: Steps,
  then: Steps,
) with scenarios {
  // Keeping the horn out of the first steps makes for longer heats.
  steps = first.filter(each => each is not :horn) + then
  _ = play_heat(surfers, judges, steps, name, drops_extremes and judges >= 4)
}

type Pauses = Int where 0 <= it <= 2

test "a run that can't listen publishes a saved heat exactly if its results are due" (
  judges: PanelSize,
  steps: Steps,
  has_horn: Bool,
  pauses_while_stopped: Pauses,
) with scenarios {
  var model = Model {
    name: none,
    surfers: Surfer.all,
    judges: Judge.all[..judges],
    drops_extremes: false,
  }

  scenarios.run(main.main, autostart: false, () => {
    var process = start_collector(model)
    for step in steps { play(step, edit model, edit process) }
    if has_horn { play(:horn, edit model, edit process) }

    // If the results went out, this is as if the power had failed just before.
    power_loss()
    remove_file("heat/results.txt")
    _ = start_command("--folder next --listen 127.0.0.1:8090 --surfer kai --judge ann")
    wait(1s + 200s * pauses_while_stopped)
    model.pauses_since_horn = model.pauses_since_horn.map(pauses => pauses + pauses_while_stopped)

    process = start_collector(model)
    if model.is_over() {
      expect process.exit_code() == 0 and process.stdout() == model.results()
      expect read_file("heat/results.txt") == model.results()
    } else {
      expect process.exit_code() == 1 and process.stderr().contains("in use")
      expect process.stdout() == "" and read_file("heat/results.txt") is none
    }
  })
}

test "half of an even panel can break a tie among three, but fewer can't" with scenarios {
  is_half = each(false, true)
  second: Tenths? = if is_half { 10 } else { none }
  results = play_heat(4, 4, [
    :same_for_all(1, 60),
    :scored_wave(Ride { surfer: :lea, number: 2 }, [70; 5]),
    :scored_wave(Ride { surfer: :kaia, number: 2 }, [70; 5]),
    :scored_wave(Ride { surfer: :mo, number: 2 }, [70; 5]),
    :partly_scored_wave(Ride { surfer: :mo, number: 3 }, [10, none, none, second, none]),
  ])

  places = results.lines()[1..5].map(line => line.words().list()[1..3].join(" ")).join(", ")
  expect places == if is_half { "1 mo, 2 lea, 2 kaia, 4 kai" } else { "1 lea, 1 kaia, 1 mo, 4 kai" }
}
