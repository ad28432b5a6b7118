// The lines that a feed sends, and those that it gets back.
import ./heat {
  Answer, Award, Card, ChangeNumber, Lineup, Points, Refusal, Score, Wave, WaveChange, WaveNumber,
}

// Who is at the other end of a connection, as its first line says.
pub type Role = timekeeper | judge(Text)

pub type Request =
  | wave(Wave)
  | change_wave(Wave, WaveChange, ChangeNumber)
  | horn
  | score(Card, Score)
  | score_next(Award)
  | correct(Card, Score, ChangeNumber)

// Why a line couldn't be read.
pub type Mistake =
  | greeting
  | timekeeper
  | judge
  | number
  | points
  | change_number
  | too_long
  | unfinished

pub fn read_greeting(line: [u8], lineup: Lineup) -> Role {
  // Nothing follows who it is but this heat's name, which has to if there is one.
  claim if succeeds {
    spec who = if result is :timekeeper { 1 } else { 2 }
    line.utf8() is some(text)
      and text.words().list().size == who + Int(lineup.heat_name is not none)
      and if lineup.heat_name is some(name) { text.words().list()[who] == name }
  }

  text = line.utf8() else fail Mistake.greeting
  var words = text.words().list()
  if lineup.heat_name is some(name) and words.pop() != name { fail Mistake.greeting }
  match words {
    ["timekeeper"] => :timekeeper
    ["judge", name] if lineup.judges.has(name) => :judge(name)
    else => fail Mistake.greeting
  }
}

pub fn read_request(role: Role, line: [u8]) -> Request {
  // A judge can only score or correct, and only in their own name. The timekeeper can do neither.
  claim if succeeds {
    match role {
      :timekeeper => result is :wave(_) | :change_wave(_, _, _) | :horn
      :judge(judge) => (result is :score(card, _) | :correct(card, _, _) and card.judge == judge)
        or (result is :score_next(award) and award.judge == judge)
    }
  }

  match role {
    :timekeeper => read_timekeeper(line)
    :judge(judge) => read_judge(judge, line)
  }
}

fn read_timekeeper(line: [u8]) -> Request {
  text = line.utf8() else fail Mistake.timekeeper
  match text.words().list() {
    ["wave", surfer, number] => :wave(read_wave(surfer, number))
    [word, surfer, number, digits] if WaveChange.from_name(word) is some(change) =>
      :change_wave(read_wave(surfer, number), change, read_change_number(digits))
    ["horn"] => :horn
    else => fail Mistake.timekeeper
  }
}

fn read_judge(judge: Str, line: [u8]) -> Request {
  text = line.utf8() else fail Mistake.judge
  match text.words().list() {
    ["score", surfer, "next", points] =>
      :score_next(Award { surfer, judge, score: read_score(points) })
    ["score", surfer, number, points] =>
      :score(Card { wave: read_wave(surfer, number), judge }, read_score(points))
    ["correct", surfer, number, points, change] => {
      card = Card { wave: read_wave(surfer, number), judge }
      :correct(card, read_score(points), read_change_number(change))
    }
    else => fail Mistake.judge
  }
}

fn read_wave(surfer: Str, digits: Str) -> Wave {
  number = digits.parse_digits(10) else fail Mistake.number
  Wave { surfer, number: WaveNumber.of(number) else fail Mistake.number }
}

fn read_score(text: Str) -> Score {
  points = Points.read(text) else fail Mistake.points
  Score.of(points) else fail Mistake.points
}

fn read_change_number(digits: Str) -> ChangeNumber {
  number = digits.parse_digits(10) else fail Mistake.change_number
  ChangeNumber.of(number) else fail Mistake.change_number
}

pub fn answer_line(answer: Answer) -> Text {
  match answer {
    :recorded => "ok\n"
    :recorded_for(number) => "ok wave {number}\n"
    :held => "ok held\n"
    :repeated => "ok repeated\n"
    :refused(refusal) => refusal_line(explain(refusal))
  }
}

pub fn reminder_line(wave: Wave) -> Text { "remind {wave.surfer} {wave.number}\n" }

pub fn Mistake.line(self, lineup: Lineup) -> Text { refusal_line(@reason(lineup)) }

fn refusal_line(reason: Str) -> Text { "refused: {reason}\n" }

fn Mistake.reason(self, lineup: Lineup) -> Text {
  match self {
    :greeting => {
      heat = lineup.heat_name.map(name => " {name}") else ""
      "expected `timekeeper{heat}`, or `judge NAME{heat}` with one of this heat's judges"
    }
    :timekeeper =>
      "expected `wave SURFER NUMBER`, `horn`, or `withdraw` or `restore` with `SURFER NUMBER K`"
    :judge => "expected `score SURFER NUMBER POINTS` or `correct SURFER NUMBER POINTS K`"
    :number => "a wave's number is from 1 to 999"
    :points => "a score is from 0 to 10, with at most two decimal places"
    :change_number => "a change's number is from 1 to 10"
    :too_long => "the line is too long"
    :unfinished => "the line has no end"
  }
}

fn explain(refusal: Refusal) -> Text {
  match refusal {
    :unknown_surfer => "that surfer isn't in this heat"
    :unknown_judge => "that judge isn't in this heat"
    :not_before_horn => "that wave wasn't begun before the horn"
    :past_deadline => "the deadline has passed"
    :results_due => "the results are already due"
    :withdrawn => "that wave has been withdrawn"
    :not_withdrawn => "that wave isn't withdrawn"
    :not_counting => "that wave doesn't count"
    :after_horn => "a wave can't be restored after the horn"
    :already_scored(score) => "you already gave that wave {score}, which only `correct` can change"
    :not_scored => "you haven't scored that wave"
    :no_next_wave => "no wave of that surfer is waiting for your score, so give the wave's number"
    :maybe_resent(number) =>
      "that score already went to wave {number}. If this one is for another wave, give its number"
    :wrong_number(some(next)) => "your next change to that wave is number {next}"
    :wrong_number(none) => "you have no changes left for that wave"
  }
}
