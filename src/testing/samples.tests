// Made-up values for tests to start from.
import random
import ../ground { Ground }

pub fn ground_of(seed: Int) -> Ground {
  var rng = random.new(seed)
  Ground.random(edit rng)
}
