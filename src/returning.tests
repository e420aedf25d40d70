// Coming back to a green whose stroll she left.
import ./rolling { Putt }
import ./stroll { Direction, Stroll }
import ./testing/keys { escape, key_for }
import ./testing/player { Player }

const out_and_back = "wwwwwwwwwwssssssssss"

test "each green that she leaves keeps its steps and its footprints" {
  var player = Player(3)
  _ = player.press(out_and_back)
  footprints = player.screen().footprints()
  away = player.press("]")
  expect away.contains("Green 4,") and away.contains("20 steps left")

  back = player.press("ww[")
  expect back.contains("Green 3,") and back.contains(" 0 steps left")
  expect footprints.size == 10 and player.screen().footprints() == footprints

  again = player.press("]")
  expect again.contains("Green 4,") and again.contains("18 steps left")
  expect again.contains("Your record: 0 putts")
}

test "she comes back to her spot, her tee and her putt, until she strikes it" {
  var player = Player(3)
  _ = player.press("wwwwwt")
  _ = player.line_up(Putt { aim: 18, strength: 156 })
  _ = player.press(escape)
  expect player.press("]]][[[").contains("15 steps left")
  words = player.screen().panel_words()
  expect words.contains("Falls left 3%") and words.contains("Uphill 2%")
  expect words.contains("Your tee is set")

  aiming = player.press("\r")
  expect aiming.contains("18 in right of the cup") and aiming.contains("▼ 13 ft on level ground")
  expect player.press(" \r").contains("Your tee was on it. Well chosen.")
  expect player.review().outcome == "Holed"
  _ = player.press("f")
  expect player.screen().feet_rows().filter(row => row.felt != "-").map(row => row.out)
    == [0, 1, 2, 3, 4, 5]

  expect player.press("n").contains("Green 1,")
  fresh = player.press("]]")
  expect fresh.contains("Green 3,") and fresh.contains("20 steps left")
  expect player.screen().footprints() == [] and player.screen().tees() == []
  expect not fresh.contains("Your tee is set")
}

test "a second try is kept too, and n comes back to a stroll as leafing does" {
  var player = Player(1)
  holing = Putt { aim: 18, strength: 192 }
  _ = player.press(out_and_back + "]")
  expect player.play(holing).contains("It's in the cup!")
  retry = player.press("rwww[]")
  expect retry.contains("Green 2,") and retry.contains("17 steps left")

  expect player.play(holing).contains("It's in the cup!")
  next = player.press("n")
  expect next.contains("Green 1,") and next.contains(" 0 steps left")
}

type Feet = Int where 1 <= it <= 12

// Each of these begins and ends in a stroll.
type Deed =
  | walk(Direction, Feet)
  | set_tee
  | line_up(Direction)
  | leaf_lower
  | leaf_higher
  | putt_and_try_again
  | putt_and_move_on

fn keys_for(deed: Deed) -> Text {
  match deed {
    :walk(direction, feet) => key_for(direction).repeat(feet)
    :set_tee => "t"
    :line_up(direction) => "\r" + key_for(direction) + escape
    :leaf_lower => "["
    :leaf_higher => "]"
    :putt_and_try_again => "\r \rr"
    :putt_and_move_on => "\r \rn"
  }
}

fn Player.stance(self) -> (Stroll, Putt) { (@app.stroll, @app.putt) }

test "wherever she goes, a green is as she left it and has 20 steps between putts" (
  deeds: List<Deed>,
) {
  var player = Player(2), last_seen = Map<Int, (Stroll, Putt)>(), walked = Map<Int, Int>()

  // She ends by looking in on the greens around her.
  tour = List.filled(3, Deed.leaf_lower) + List.filled(6, Deed.leaf_higher)
  for deed in deeds.first_items(30) + tour {
    for key in keys_for(deed).char_list() {
      (here, feet) = (Int(player.app.green.number), player.app.stroll.feet)
      _ = player.press("{key}")
      if key == ' ' {
        last_seen.swap_remove(here)
        walked.swap_remove(here)
      }

      if player.app.stage is not :walking { continue }
      now = Int(player.app.green.number)
      if now != here {
        expect player.stance() == (last_seen.get(now) else Player(now).stance())
      } else if deed is :walk(_, _) and player.app.stroll.feet != feet {
        walked.increment(now)
      }

      last_seen[now] = player.stance()
      expect player.app.stroll.steps_left() == 20 - (walked.get(now) else 0) >= 0
    }
  }
}
