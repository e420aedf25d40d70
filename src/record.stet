// The golfer's record: every putt that she has struck.
import json { Json }
import ./green { Green, Number }
import ./rolling { Aim, Putt }
import ./shot { Outcome, Shot }
import ./stroll { Spot }
import ./tee { Verdict }

// `allowed` is how many inches she aimed toward the high side, and `needed` is the same for the
// green's best putt. `tee` is the verdict on her tee, if she set one.
//
// `wide` and `stopped` are how the file keeps a Shot's `inches_high`: without its sign for a miss,
// and with it for a short putt. Older records have neither, so read them by `inches_high()`.
pub data Attempt {
  green: Number,
  outcome: Outcome,
  allowed: Aim,
  needed: Aim,
  wide: Size? = none,
  tee: Verdict? = none,
  stopped: Int? = none,
}

pub fn Attempt.new(green: Green, shot: Shot, teed: Spot? = none) -> Attempt {
  claim result.green == green.number and result.outcome == shot.outcome

  // Curve is counted toward the side of the cup that's uphill.
  claim result.allowed == shot.putt.aim * green.uphill_sign()
  claim result.needed == green.best.aim * green.uphill_sign()

  spec is_miss = shot.outcome is :missed_high | :missed_low
  claim result.wide == if is_miss { some(shot.inches_high.abs()) } else { none }
  claim result.stopped == if shot.outcome is :short { some(shot.inches_high) } else { none }
  claim result.tee == if teed is some(spot) { some(tee.judge(spot, shot)) } else { none }

  Attempt {
    green: green.number,
    outcome: shot.outcome,
    allowed: green.allowance(shot.putt),
    needed: green.allowance(green.best),
    wide: if shot.outcome is :missed_high | :missed_low { shot.inches_high.abs() } else { none },
    tee: teed.map(spot => tee.judge(spot, shot)),
    stopped: if shot.outcome is :short { shot.inches_high } else { none },
  }
}

// Returns where the ball ended, as its Shot had it. A putt from an older record has to keep the
// mark that it had, so such a miss is as wide as can be, and such a short putt is on neither side.
pub fn Attempt.inches_high(self) -> Int {
  width = @wide else Int.max_value()
  match @outcome {
    :holed => 0
    :missed_high => width
    :missed_low => -width
    :short => @stopped else 0
  }
}

pub proof fn the_record_keeps_where_it_ended(green: Green, putt: Putt, teed: Spot?) {
  claim if Shot.new(green, putt) returns shot {
    if Attempt.new(green, shot, teed) returns attempt { attempt.inches_high() == shot.inches_high }
  }
}

// The attempts are in order, each under an id of its own. So one that's added again, as it is when
// a save is retried, is still counted once.
pub type Record { pub readonly attempts: Map<Text, Attempt> = Map() }

pub Record is Json { is_saved = true }

pub fn Record.new() -> Record {
  claim result.attempts.is_empty()

  Record {}
}

pub fn Record.count(self, outcome: Outcome) -> Size {
  @attempts.count((_, attempt) => attempt.outcome == outcome)
}

pub proof fn each_attempt_has_one_outcome(record: Record) {
  claim record.count(:holed)
      + record.count(:missed_high)
      + record.count(:missed_low)
      + record.count(:short)
    == record.attempts.size
}

pub fn Record.add(edit self, id: Str, attempt: Attempt) {
  claim if (old @attempts).has(id) {
    identical(self, old self)
  } else {
    @attempts.get(id) == attempt and @attempts.keys() == (old @attempts).keys() + [id]
  }

  claim every outcome: Outcome {
    @count(outcome) - (old self).count(outcome)
      == if outcome == attempt.outcome and not (old @attempts).has(id) { 1 } else { 0 }
  }

  claim every other: Text {
    other == id or @attempts.get(other) == (old @attempts).get(other)
  }

  if not @attempts.has(id) { @attempts[id] = attempt }
}

pub fn Record.add_all(edit self, other: Record) {
  // No attempt is lost, changed or made up.
  claim every id: Text {
    @attempts.get(id) == ((old @attempts).get(id) else other.attempts.get(id))
  }

  // The new ones come after those that it had, which keep their order.
  claim @attempts.keys().first_items((old @attempts).size) == (old @attempts).keys()

  for id, attempt in other.attempts { @add(id, attempt) }
}

// Like `add_all`, but the attempts take the order that they have in `saved`. Her habit goes by her
// first putt on a green, and every window has to agree on which that was.
pub fn Record.catch_up(edit self, saved: Record) {
  claim every id: Text {
    @attempts.get(id) == ((old @attempts).get(id) else saved.attempts.get(id))
  }

  claim @attempts.keys().first_items(saved.attempts.size) == saved.attempts.keys()

  var merged = copy saved.attempts
  for id, attempt in @attempts { merged[id] = attempt }
  @attempts = merged
}

pub fn Record.first_unplayed_green(self) -> Number {
  played = Set.of(@attempts.map((_, attempt) => attempt.green))
  var number: Number = 1
  while played.has(number) { number += 1 }
  number
}
