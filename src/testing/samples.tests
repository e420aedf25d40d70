// Made-up values for tests to start from.
import random
import ../ground { Ground }
import ../record { Attempt, Record }
import ../rolling { Aim }
import ../shot { Outcome }

pub fn ground_of(seed: Int) -> Ground {
  var rng = random.new(seed)
  Ground.random(edit rng)
}

// Returns a record of these putts, each on a new green that needed 20 inches.
pub fn record_of_reads(putts: [(Outcome, Aim)]) -> Record {
  var record = Record()
  for index, (outcome, allowed) in putts {
    record.add("{index}", Attempt { green: index + 1, outcome, allowed, needed: 20 })
  }

  record
}
