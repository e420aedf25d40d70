// Whether the golfer tends to allow too little curve, or to tee the wrong spot.
import ./green { Number }
import ./judging { Line, line_of }
import ./record { Attempt, Record }
import ./tee { Verdict }

// A habit is judged on her latest reads, so that she can see herself lose it.
const max_reads = 20
pub const min_reads = 5

// Only her first putt on a green is a read, since after that she has seen its contours.
pub fn latest_reads(record: Record) -> List<Attempt> {
  claim result == first_putts(record.attempts.values()).last_items(20)

  var played = Set<Number>(), reads = List<Attempt>()
  for _, attempt in record.attempts {
    spec done = record.attempts.values()[..record.attempts.size - _rest.size()]

    invariant reads == first_putts(done)
    invariant every green: Number { played.has(green) == done.any(putt => putt.green == green) }

    if not played.has(attempt.green) { reads.push(attempt) }
    played.add(attempt.green)
  }

  reads.last_items(max_reads)
}

// Leaves out each putt on a green that she had played before.
spec fn first_putts(putts: [Attempt]) -> [Attempt] {
  latest = putts.last() else return []
  earlier = putts[..putts.size - 1]
  first_putts(earlier) + if earlier.any(putt => putt.green == latest.green) { [] } else { [latest] }
}

pub type CurveHabit = too_few_reads | under_reads | over_reads | balanced

// A golfer who errs as often one way as the other will sometimes have a majority by chance. So a
// habit also has to be twice as common as its opposite.
pub fn curve_habit_in(reads: [Attempt]) -> CurveHabit {
  claim (result is :too_few_reads) == (reads.size < 5)

  // She's never accused of a habit that most of her reads don't show, and a high miss doesn't
  // show too little curve.
  claim if result is :under_reads {
    2 * reads.count(putt => putt.outcome is :missed_low | :short and putt.allowed < putt.needed)
      > reads.size
  }

  // And it isn't kept from her if two reads in three show it.
  claim if reads.size >= 5 and 3 * count_lines(reads, :too_little_curve) >= 2 * reads.size {
    result is :under_reads
  }

  // The same goes for too much curve.
  claim if result is :over_reads {
    2 * reads.count(putt => putt.outcome is :missed_high | :short and putt.allowed > putt.needed)
      > reads.size
  }

  claim if reads.size >= 5 and 3 * count_lines(reads, :too_much_curve) >= 2 * reads.size {
    result is :over_reads
  }

  if reads.size < min_reads { return :too_few_reads }
  (little, much) = (count_lines(reads, :too_little_curve), count_lines(reads, :too_much_curve))
  if 2 * little > reads.size and little >= 2 * much { return :under_reads }
  if 2 * much > reads.size and much >= 2 * little { return :over_reads }
  :balanced
}

pub fn count_lines(reads: [Attempt], wanted: Line) -> Size {
  claim result == reads.count(putt => line_of(putt) == wanted)

  reads.count(attempt => line_of(attempt) == wanted)
}

// Returns the way that most of her tees erred, if there's one. A read with no tee is left out.
pub fn tee_habit_in(reads: [Attempt]) -> Verdict? {
  spec teed = reads.count(putt => putt.tee is not none)
  claim every verdict: Verdict {
    (result == verdict)
      == (verdict is not :on_it
        and teed >= 5
        and 2 * reads.count(putt => putt.tee == verdict) > teed)
  }

  // She's never told of a habit while half of her tees are on it.
  claim if 2 * reads.count(putt => putt.tee == Verdict.on_it) >= teed { result is none }

  // No two verdicts can both have over half.
  prove count_tees(reads, :on_it)
      + count_tees(reads, :early)
      + count_tees(reads, :late)
      + count_tees(reads, :aside)
    == teed

  tees = reads.count(attempt => attempt.tee is not none)
  if tees < min_reads { return none }
  for error in [Verdict.early, :late, :aside] {
    if 2 * count_tees(reads, error) > tees { return error }
  }

  none
}

pub fn count_tees(reads: [Attempt], wanted: Verdict) -> Size {
  claim result == reads.count(putt => putt.tee == wanted)

  reads.count(attempt => attempt.tee == wanted)
}
