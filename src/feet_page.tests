// The review's second page. same_ground.tests compares its tilts with generated greens.
import ./green { Green, Number }
import ./rolling { Putt }
import ./testing/player { Player, review_of }

fn falls_left(percents: [Int]) -> List<Text> {
  percents.map(percent => if percent == 0 { "level" } else { "left {percent}%" })
}

test "the page sets what she felt beside what her ball met" {
  var player = Player(7)
  _ = player.press("w".repeat(13) + "s".repeat(7) + "t")
  _ = player.play_best()
  expect not player.press("f").contains("Your record")
  rows = player.screen().feet_rows()
  expect rows.map(row => row.out) == List.filled_by(14, out => out)
  expect rows.map(row => row.felt) == falls_left([1, 1, 1, 2, 2, 3, 3, 2, 1, 1, 1, 1, 2, 2])
  expect rows.map(row => row.met) == falls_left([1, 1, 1, 1, 2, 2, 2, 1, 1, 0, 1, 1, 2, 2])
  expect rows.filter(row => row.is_marked).map(row => row.out) == [3, 4, 5, 6]
  expect rows.filter(row => row.has_tee).map(row => row.out) == [6]
  expect player.screen().panel_words().ends_with("On it 1, early 0, late 0, aside 0")
}

test "a row is blank where she never stood, or her ball never got" {
  var player = Player(7)
  _ = player.press("dwwwwaass")
  _ = player.play(Putt { aim: 0, strength: 60 })
  _ = player.press("f")
  (rows, blanks) = (player.screen().feet_rows(), List<Text>.filled(9, "-"))
  expect rows.map(row => row.felt) == falls_left([1, 1, 1, 2, 2]) + blanks
  expect rows.map(row => row.met) == falls_left([1, 1, 1, 2, 3]) + blanks
}

test "f turns the page and back, and a review always opens on its usual one" {
  var player = Player(7)
  usual = player.play_best()
  expect usual.contains("f feet page") and player.press("f").contains("f usual page")
  expect player.press("f") == usual and player.press("fv\r") == usual

  // This time she watches it to the end.
  _ = player.press("fv")
  while player.app.stage is :rolling(_, _) {
    player.session.advance(40ms)
    _ = player.frame()
  }

  expect player.press("") == usual
  expect player.press(each("fr", "fn")).contains("20 steps left")
  expect player.press("\r \r").contains("Bent most from")
}

test "q quits from the feet page" {
  var player = Player(7)
  _ = player.press("\r \rfq")
  expect player.session.has_quit()
}

test "f does nothing before the review" {
  var player = Player(7)
  for keys in ["www", "\r", " "] {
    before = player.press(keys)
    expect player.press("f") == before
  }

  expect player.press("\r").contains("Bent most from")
}

test "a tee behind the ball or beyond the cup has no row" {
  var player = Player(7)
  _ = player.press(each("s", "w".repeat(14)) + "t\r \rf")
  rows = player.screen().feet_rows()
  expect rows.size == 14 and not rows.any(row => row.has_tee)
}

test "the rows that the review names are marked, even with no colors" (number: Number, putt: Putt) {
  var player = review_of(number, putt)
  (first, last) = player.screen().bend_feet()
  _ = player.press("f")
  expect player.screen_in(:no_color).feet_rows().map(row => row.is_marked)
    == List.filled_by(Green(number).length + 1, out => first <= out <= last)
}

test "the page fits with the longest putt's rows" {
  number = (List.filled_by(50, index => index + 1).first_where(n => Green(n).length == 15))
    else panic("no green is 15 ft")
  var player = Player(number)
  expect not player.press("t\r \rf").contains("…") and player.screen().feet_rows().size == 16
  expect player.screen().panel_words().contains("On it ")
}
