// Whether the golfer tends to allow too little curve, or to tee the wrong spot.
import ./green { Green, Number }
import ./record { Attempt, Record }
import ./shot { Shot }
import ./stroll { Spot }
import ./tee { Verdict }

// A habit is judged on her latest reads, so that she can see herself lose it.
const max_reads = 20
pub const min_reads = 5

// An aim within this many inches of the best one is as good, since that's half a cup. So is a ball
// that passes within this many of the cup's center.
const tolerance = 2

pub type Reading = too_little | about_right | too_much

// A firm putt takes less curve and a soft one more, so a miss is blamed on her read only if her aim
// and her ball agree. A short putt goes by its aim, unless it stopped on the other side of the cup.
// One that drops was read well enough, even if it took another line than the best.
pub fn reading(attempt: Attempt) -> Reading {
  spec was_wide = attempt.wide is none or (attempt.wide is some(inches) and inches >= 3)
  spec stopped_high = attempt.stopped is some(inches) and inches >= 1
  spec stopped_low = attempt.stopped is some(inches) and inches <= -1
  claim (result is :too_little)
    == (attempt.needed - attempt.allowed > 2
      and ((attempt.outcome is :short and not stopped_high)
        or (attempt.outcome is :missed_low and was_wide)))
  claim (result is :too_much)
    == (attempt.allowed - attempt.needed > 2
      and ((attempt.outcome is :short and not stopped_low)
        or (attempt.outcome is :missed_high and was_wide)))

  // She's never sent farther the way that she missed.
  claim if attempt.outcome is :missed_high { result is not :too_little }
  claim if attempt.outcome is :missed_low { result is not :too_much }

  if has_good_line(attempt) { return :about_right }
  error = attempt.allowed - attempt.needed
  if attempt.outcome is :holed or attempt.inches_high().sign() == -error.sign() {
    return :about_right
  }

  if error < 0 { :too_little } else { :too_much }
}

// Returns whether her aim was near the best one, or her miss passed near the cup.
pub fn has_good_line(attempt: Attempt) -> Bool {
  if (attempt.allowed - attempt.needed).abs() <= tolerance { return true }
  attempt.outcome is :missed_high | :missed_low and attempt.inches_high().abs() <= tolerance
}

// However a putt fails to drop, its mark never sends her farther to the side where it ended.
pub proof fn no_mark_sends_her_the_wrong_way(green: Green, shot: Shot, teed: Spot?) {
  claim if Attempt.new(green, shot, teed) returns attempt {
    not (shot.ended_low() and reading(attempt) is :too_much)
      and not (shot.ended_high() and reading(attempt) is :too_little)
  }
}

pub proof fn a_tee_changes_no_mark(attempt: Attempt) {
  claim reading(attempt) == reading(Attempt { ..attempt, tee: none })
}

// Only her first putt on a green is a read, since after that she has seen its contours.
pub fn latest_reads(record: Record) -> List<Attempt> {
  claim result == first_putts(record.attempts.values()).last_items(20)

  var played = Set<Number>(), reads = List<Attempt>()
  for _, attempt in record.attempts {
    spec done = record.attempts.values()[..record.attempts.size - _rest.size()]

    invariant reads == first_putts(done)
    invariant every green: Number { played.has(green) == done.any(putt => putt.green == green) }

    if not played.has(attempt.green) { reads.push(attempt) }
    played.add(attempt.green)
  }

  reads.last_items(max_reads)
}

// Leaves out each putt on a green that she had played before.
spec fn first_putts(putts: [Attempt]) -> [Attempt] {
  latest = putts.last() else return []
  earlier = putts[..putts.size - 1]
  first_putts(earlier) + if earlier.any(putt => putt.green == latest.green) { [] } else { [latest] }
}

pub type Habit = too_early | under_reads | over_reads | balanced

// A golfer who errs as often one way as the other will sometimes have a majority by chance. So a
// habit also has to be twice as common as its opposite.
pub fn habit_in(reads: [Attempt]) -> Habit {
  claim (result is :too_early) == (reads.size < 5)

  // She's never accused of a habit that most of her reads don't show, and a high miss doesn't
  // show too little curve.
  claim if result is :under_reads {
    2 * reads.count(putt => putt.outcome is :missed_low | :short and putt.allowed < putt.needed)
      > reads.size
  }

  // And it isn't kept from her if two reads in three show it.
  claim if reads.size >= 5 and 3 * count_of(reads, :too_little) >= 2 * reads.size {
    result is :under_reads
  }

  // The same goes for too much curve.
  claim if result is :over_reads {
    2 * reads.count(putt => putt.outcome is :missed_high | :short and putt.allowed > putt.needed)
      > reads.size
  }

  claim if reads.size >= 5 and 3 * count_of(reads, :too_much) >= 2 * reads.size {
    result is :over_reads
  }

  if reads.size < min_reads { return :too_early }
  (little, much) = (count_of(reads, :too_little), count_of(reads, :too_much))
  if 2 * little > reads.size and little >= 2 * much { return :under_reads }
  if 2 * much > reads.size and much >= 2 * little { return :over_reads }
  :balanced
}

pub fn count_of(reads: [Attempt], wanted: Reading) -> Size {
  reads.count(attempt => reading(attempt) == wanted)
}

// Returns the way that most of her tees erred, if there's one. A read with no tee is left out.
pub fn tee_habit_in(reads: [Attempt]) -> Verdict? {
  spec teed = reads.count(putt => putt.tee is not none)
  claim every verdict: Verdict {
    (result == verdict)
      == (verdict is not :on_it
        and teed >= 5
        and 2 * reads.count(putt => putt.tee == verdict) > teed)
  }

  // She's never told of a habit while half of her tees are on it.
  claim if 2 * reads.count(putt => putt.tee == Verdict.on_it) >= teed { result is none }

  // No two verdicts can both have over half.
  prove count_tees(reads, :on_it)
      + count_tees(reads, :early)
      + count_tees(reads, :late)
      + count_tees(reads, :aside)
    == teed

  tees = reads.count(attempt => attempt.tee is not none)
  if tees < min_reads { return none }
  for error in [Verdict.early, :late, :aside] {
    if 2 * count_tees(reads, error) > tees { return error }
  }

  none
}

pub fn count_tees(reads: [Attempt], wanted: Verdict) -> Size {
  claim result == reads.count(putt => putt.tee == wanted)

  reads.count(attempt => attempt.tee == wanted)
}
