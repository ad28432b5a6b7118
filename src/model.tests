// Plays generated heats against the real main, and compares what it publishes, and when, with a
// plain model. The model is written from the spec, and calls none of the program's code.
import server/scenarios { HostProcess, close, power_loss, start_command, wait, write_bytes }
import ./main

type Surfer = kai | lea
type Judge = ann | bo | cy
type Number = Int where 1 <= it <= 3
type Tenths = Int where 0 <= it <= 100
data Ride { surfer: Surfer, number: Number }
data Mark { ride: Ride, judge: Judge, tenths: Tenths }

type Step =
  | wave(Ride)
  | score(Mark)
  | scored_wave(Ride, [Tenths; 3])  // so that generated heats often have waves to rank
  | horn
  | pause  // One fits in the grace period, and two don't.
  | power_cut

type Steps = List<Step> where it.size <= 16

data Model { rides: List<Ride> = [], marks: List<Mark> = [], pauses_since_horn: Int? = none }

fn Model.first_mark(self, ride: Ride, judge: Judge) -> Tenths? {
  @marks.first_where(mark => mark.ride == ride and mark.judge == judge)?.tenths
}

fn Model.missing(self, ride: Ride) -> List<Judge> {
  Judge.all.filter(judge => @first_mark(ride, judge) is none)
}

fn Model.is_over(self) -> Bool {
  pauses = @pauses_since_horn else return false
  pauses >= 2 or @rides.all(ride => @missing(ride).is_empty())
}

// In hundredths.
fn Model.average(self, ride: Ride) -> Int? {
  tenths = Judge.all.filter_map(judge => @first_mark(ride, judge))
  if tenths.size < 2 { return none }
  (F64(tenths.sum(each => each * 10)) / F64(tenths.size)).round().to_int()
}

// The total, followed by each wave's average from the best down.
fn Model.merit(self, surfer: Surfer) -> List<Int> {
  averages = @rides.filter(ride => ride.surfer == surfer).filter_map(ride => @average(ride))
  best_first = averages.sorted().reversed()
  var merit: List<Int> = [best_first.first_items(2).sum()]
  merit.extend(best_first)
  merit
}

fn points(hundredths: Int) -> Text { "{hundredths / 100}.{(hundredths % 100).zero_pad(2)}" }

fn Model.results(self) -> Text {
  late = Judge.all.filter(judge => @rides.any(ride => @missing(ride).has(judge)))
  var text = if late.is_empty() { "results complete" } else { "results missing" }
  for judge in late { text.add(" {judge.name}") }

  order: [Surfer; 2] = if @merit(:lea) > @merit(:kai) { [:lea, :kai] } else { [:kai, :lea] }
  for surfer in order {
    merit = @merit(surfer)
    text.add(
      "\nplace {if merit == @merit(order[0]) { 1 } else { 2 }} {surfer.name} {points(merit[0])}"
    )
    if merit.size > 1 { text.add(" from") }
    for average in merit[1..].first_items(2) { text.add(" {points(average)}") }
  }

  for ride in @rides {
    average = @average(ride).map(each => points(each)) else "unscored"
    text.add("\nwave {ride.surfer.name} {ride.number} {average}")
    if not @missing(ride).is_empty() { text.add(" missing") }
    for judge in @missing(ride) { text.add(" {judge.name}") }
  }

  text + "\nend\n"
}

fn start_collector() -> HostProcess {
  lineup = "--surfer kai --surfer lea --judge ann --judge bo --judge cy"
  process =
    start_command("--folder heat --listen 127.0.0.1:8090 {lineup} --grace 5m --remind-every 2m")
  wait(1s)
  process
}

// Sends one line on a connection of its own.
fn say(greeting: Str, line: Str) {
  _ = write_bytes("feed", "{greeting}\n{line}\n", 1s)
  close("feed")
}

// Takes the step in both the model and the collector.
fn play(step: Step, edit model: Model, edit process: HostProcess) {
  if model.is_over() { return }
  match step {
    :wave(ride) => {
      say("timekeeper", "wave {ride.surfer.name} {ride.number}")
      if model.pauses_since_horn is none { model.rides.push_unique(ride) }
    }
    :score(mark) => {
      score = points(mark.tenths * 10)
      say("judge {mark.judge.name}", "score {mark.ride.surfer.name} {mark.ride.number} {score}")
      model.marks.push(mark)
    }
    :scored_wave(ride, tenths) => {
      play(:wave(ride), edit model, edit process)
      for index, judge in Judge.all {
        play(:score(Mark { ride, judge, tenths: tenths[index] }), edit model, edit process)
      }
    }
    :horn => {
      say("timekeeper", "horn")
      model.pauses_since_horn = model.pauses_since_horn else 0
    }
    :pause => {
      wait(200s)
      model.pauses_since_horn = model.pauses_since_horn.map(pauses => pauses + 1)
    }
    :power_cut => {
      power_loss()
      process = start_collector()
    }
  }

  expect process.stdout() == if model.is_over() { model.results() } else { "" }
}

test "the collector agrees with a plain model" (first: Steps, then: Steps) with scenarios {
  scenarios.run(main.main, autostart: false, () => {
    var model = Model {}, process = start_collector()

    // Keeping the horn out of the first steps makes for longer heats.
    for step in first.filter(each => each is not :horn) + then + [:horn, :pause, :pause] {
      play(step, edit model, edit process)
    }

    expect process.wait_for_exit(10s) == 0
  })
}
