// What's saved with each putt, and what her next sitting makes of it.
import server/scenarios { HostProcess, wait }
import ./main
import ./rolling { Putt }
import ./testing/keys { keys_to_play }
import ./testing/machine {
  best_on_7, marks_on, open_window, panel_of, play_in, saved_record, saved_tees, saved_text,
  screen_of,
}

// Expects the file to hold just these putts, in this order, each under an id of its own.
fn expect_saved(putts: [Str]) {
  ids = saved_record().attempts.keys()
  expect ids.size == putts.size
  entries = List.filled_by(putts.size, at => "\"{ids[at]}\":{putts[at]}")
  expect saved_text() == `{"attempts":{` + entries.join(",") + "}}\n"
}

test "each outcome is saved with just the fields that it has" with scenarios {
  scenarios.run(main.main, autostart: false, () => {
    window = open_window(4)
    var lined_up = Putt { aim: 0, strength: 168 }
    for (stroll, putt) in [
      ("wwt", Putt { aim: -14, strength: 168 }),
      ("", Putt { aim: -38, strength: 144 }),
      ("wwwwwwwt", Putt { aim: -30, strength: 156 }),
    ] {
      window.type_text(stroll + keys_to_play(lined_up, putt) + "r")
      lined_up = putt
    }

    wait(1s)
    expect_saved([
      `{"green":4,"outcome":"missed_low","allowed":14,"needed":30,"wide":10,"tee":"early"}`,
      `{"green":4,"outcome":"short","allowed":38,"needed":30,"stopped":-1}`,
      `{"green":4,"outcome":"holed","allowed":30,"needed":30,"tee":"on_it"}`,
    ])
  })
}

test "a short putt that ran into the rough is saved with where it stopped" with scenarios {
  scenarios.run(main.main, autostart: false, () => {
    play_in(open_window(585), 585, Putt { aim: 70, strength: 228 })
    expect_saved([`{"green":585,"outcome":"short","allowed":-70,"needed":20,"stopped":-120}`])
  })
}

test "a miss by 2 inches is still a good read in her next sitting" with scenarios {
  scenarios.run(main.main, autostart: false, () => {
    first = open_window(2)
    first.type_text("\rdddddddwww \r")
    wait(1s)
    expect screen_of(first).contains("You   14 in right, 16 ft 6 in")
    expect screen_of(first).contains("2 in left, and") and marks_on(first) == "●"
    first.type_text("q")
    expect first.wait_for_exit(10s) == 0 and marks_on(open_window(3)) == "●"
  })
}

test "each putt's verdict is saved with it, and outlasts the sitting" with scenarios {
  scenarios.run(main.main, autostart: false, () => {
    for stroll in ["wwwt", "t", "www", "wwwwwwwt", "wwwwwaat"] {
      window = open_window(7)
      window.type_text(stroll + best_on_7 + "q")
      expect window.wait_for_exit(10s) == 0
    }

    expect saved_tees() == [some(:on_it), some(:early), none, some(:late), some(:aside)]
  })
}

// Tees so many feet out on the line, putts, and returns the words on the feet page.
fn tee_and_putt(window: HostProcess, green: Int, out: Int, putt: Putt) -> Text {
  window.type_text("w".repeat(out) + "t")
  play_in(window, green, putt)
  window.type_text("f")
  wait(1s)
  expect screen_of(window).contains("Green {green},")
  panel_of(window)
}

test "her tees add up to a habit, and still count in her next sitting" with scenarios {
  scenarios.run(main.main, autostart: false, () => {
    first = open_window(1)
    for (green, out, aim, strength, ending) in [
      (1, 0, 10, 168, "On it 0, early 1, late 0, aside 0"),
      (2, 0, 18, 192, "On it 0, early 2, late 0, aside 0"),
      (3, 0, 18, 156, "On it 0, early 3, late 0, aside 0"),
      (4, 9, -30, 156, "On it 1, early 3, late 0, aside 0"),
      (5, 9, 16, 162, "On it 2, early 3, late 0, aside 0 Habit: you tee too early."),
    ] {
      expect tee_and_putt(first, green, out, Putt { aim, strength }).ends_with(ending)
      first.type_text("n")
    }

    first.type_text("q")
    expect first.wait_for_exit(10s) == 0
    expect tee_and_putt(open_window(6), 6, 9, Putt { aim: 16, strength: 138 })
      .ends_with("On it 3, early 3, late 0, aside 0")
  })
}
