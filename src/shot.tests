import vectors { vec2 }
import ./green { Number }
import ./ground { Ground, Mound }

// Plays the best putt, changed by so many inches toward the high side and of strength.
fn shot_off_best(green: Green, higher: Int, harder: Int) -> Shot {
  aim = green.best.aim + higher * green.high_side().sign
  Shot(green, Putt { aim, strength: green.best.strength + harder })
}

test "each way to err has its outcome" (number: Number) {
  green = Green(number)
  expect shot_off_best(green, 0, 0).outcome == :holed
  expect shot_off_best(green, -green.allowance(green.best) - 2, 36).outcome == :missed_low
  expect shot_off_best(green, 8, 48).outcome == :missed_high
  expect shot_off_best(green, 0, -36).outcome == :short
}

test "a firmer putt can drop with less curve" {
  green = Green(3064581671074767844)
  expect shot_off_best(green, -8, 0).outcome == :missed_low
  expect shot_off_best(green, -8, 12).outcome == :holed
}

// Returns how much higher than the cup the ground is, so many feet to its right.
fn rise_beside_cup(green: Green, right: F64) -> F64 {
  cup = rolling.cup_at(green.length)
  green.ground.height_at(cup + vec2(right, 0.0)) - green.ground.height_at(cup)
}

test "a near miss is high just if it passes the cup's uphill side" (
  number: Number,
  is_higher: Bool,
) {
  green = Green(number)
  shot = shot_off_best(green, if is_higher { 6 } else { -6 }, 6)
  if shot.outcome is :holed { return }
  passing = shot.path.first_where(ball => ball.position.y >= F64(green.length)) else return
  rise = rise_beside_cup(green, passing.position.x.clamp(-0.1, 0.1))
  expect shot.outcome == if rise > 0.0 { :missed_high } else { :missed_low }
}

test "a miss on the cup's uphill side is high even beyond a crest" {
  green = Green(each(1635, 8986556075406728025))
  shot = shot_off_best(green, 6, 6)
  passing = shot.path.first_where(ball => ball.position.y >= F64(green.length)) else panic("short")
  expect 0.5 < passing.position.x < 1.0 and shot.outcome == :missed_high
  expect rise_beside_cup(green, 0.1) > 0.0 > rise_beside_cup(green, passing.position.x)
}

test "a ball that stops wide of the cup without reaching it is short" {
  expect Shot(Green(1), Putt { aim: each(-72, 72), strength: 96 }).outcome == :short
}

test "the stretch that's marked is where a lone mound is" {
  y = each(3.0, 6.0, 9.0)
  mound = Mound { center: vec2(each(-1.0, 1.0), y), radius: 2.0, height: 0.03 }
  ground = Ground { fall: vec2(0.0, 0.0), mounds: [mound] }
  path = rolling.path_without_cup(ground, 12, Putt { aim: 0, strength: 156 })
  bend = greatest_bend(path)
  expect ((path[bend.first].position.y + path[bend.last].position.y) / 2.0 - y).abs() < 0.3
}

test "a lone mound's stretch accounts for all of the curve" {
  mound = Mound { center: vec2(each(-0.7, 0.7), 5.0), radius: 1.5, height: 0.03 }
  ground = Ground { fall: vec2(0.0, 0.0), mounds: [mound] }
  path = rolling.path_without_cup(ground, 12, Putt { aim: 0, strength: 156 })
  curve = rolling.resting_place(path).x
  expect curve.abs() > 0.2 and (greatest_bend(path).drift - curve).abs() < 0.01
}

test "the stretch is three feet before the cup, or all there is" (number: Number, putt: Putt) {
  green = Green(number)
  shot = Shot(green, putt)
  stretch = shot.bend_path()
  chord = (stretch[stretch.size - 1].position - stretch[0].position).length()
  expect 2.5 < chord < 3.15 or (stretch.size == shot.path.size and chord < 3.0)
  expect stretch.all(ball => ball.position.y < F64(green.length) + 0.15)
}

test "she's at the bend if she's within a foot of it" {
  shot = Shot(Green(1), Green(1).best)
  middle = shot.path[(shot.bend.first + shot.bend.last) / 2].position
  expect shot.is_at_bend(middle + vec2(0.9, 0.0)) and not shot.is_at_bend(middle + vec2(1.2, 0.0))
}

// A record names its greens by number, so a later version shouldn't change them unawares.
test "a known putt ends exactly where it always has" {
  shot = Shot(Green(4), Putt { aim: -14, strength: 168 })
  expect (shot.path.size, rolling.resting_place(shot.path))
    == (467, vec2(1.813039670172225, 15.347121807053645))
}
