// One try at a green: her stroll, and the putt that she has lined up on it.
import ./green { Green, is_on_steps }
import ./rolling { Putt }
import ./stroll { Spot, Stroll, tilt_at }

pub data Visit { stroll: Stroll, putt: Putt }

pub fn Visit.new(green: Green) -> Visit {
  Visit { stroll: Stroll.new(green.ground), putt: green.level_putt() }
}

// She's at the ball with all of her steps, and the putt that's lined up for her tells her nothing
// but the distance.
pub spec fn Visit.is_fresh(self, green: Green) -> Bool {
  @stroll.feet == Spot { x: 0, y: 0 }
    and @stroll.steps_left() == 20
    and @stroll.tee is none
    and @putt == Putt { aim: 0, strength: (green.length + 1) * 12 }
}

// What she feels is this green's tilt where she stands. Her putt keeps to the same steps as the
// best one, so the keys can always take her there.
pub spec fn Visit.belongs_on(self, green: Green) -> Bool {
  @stroll.felt == tilt_at(green.ground, @stroll.feet) and is_on_steps(@putt)
}

// Between these two, she has spent just one step for each foot that she has moved.
pub spec fn has_paid_her_way(before: Visit?, after: Visit?) -> Bool {
  steps_taken(after) - steps_taken(before) == feet_between(place(before), place(after))
}

// With no visit begun, she has all of her steps and will start at the ball.
spec fn steps_taken(visit: Visit?) -> Int { visit?.stroll.footprints.size else 0 }
spec fn place(visit: Visit?) -> Spot { visit?.stroll.feet else Spot { x: 0, y: 0 } }

spec fn feet_between(from: Spot, to: Spot) -> Int { (to.x - from.x).abs() + (to.y - from.y).abs() }
