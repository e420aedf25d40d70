// Playing in several windows at once, which share the record's file.
import server/scenarios { HostProcess, main_host, read_file, start_command, wait, write_file }
import ./main
import ./rolling { Putt }
import ./testing/machine {
  best_on_7, marks_on, one_putt, open_window, panel_of, play_in, putts_by_green, saved_tees,
  saved_text, screen_of,
}

test "three windows at once count each putt once" with scenarios {
  scenarios.run(main.main, autostart: false, () => {
    windows = List.filled_by(3, index => open_window(index + 1))
    simulate(only: [], () => {
      for round in 0..3 {
        for window in windows[round..] { window.type_text(one_putt) }
        wait(1s)
      }

      for window in windows { window.type_text("q") }
      for window in windows { expect window.wait_for_exit(10m) == 0 }
    })

    expect putts_by_green() == [1, 2, 3]
  })
}

test "two windows that save at the same moment keep both putts" with scenarios {
  scenarios.run(main.main, autostart: false, () => {
    windows = [open_window(1), open_window(2)]
    simulate(only: [], () => {
      for window in windows { window.type_text("\r q") }
      for window in windows { expect window.wait_for_exit(10m) == 0 }
    })

    expect putts_by_green() == [1, 1, 0]
  })
}

test "a green that she has seen in one window isn't a fresh read in another" with scenarios {
  scenarios.run(main.main, autostart: false, () => {
    (first, second) = (open_window(1), open_window(1))
    first.type_text("\r \r")
    wait(1s)
    expect screen_of(first).contains("Too little curve") and screen_of(first).contains("▼")

    // She copies the best putt from the first window's review.
    second.type_text("\rdddddss \r")
    wait(1s)
    expect screen_of(second).contains("It's in the cup!")
    expect screen_of(second).contains("Your record: 2 putts")
    expect screen_of(second).contains("▼")
  })
}

test "a record that doesn't say how wide her misses were takes them to be wide" with scenarios {
  scenarios.run(main.main, autostart: false, () => {
    old_putts = [
      `"a":{"green":11,"outcome":"missed_high","allowed":10,"needed":18}`,
      `"b":{"green":12,"outcome":"missed_low","allowed":10,"needed":18}`,
      `"c":{"green":13,"outcome":"short","allowed":10,"needed":18}`,
      `"d":{"green":14,"outcome":"missed_low","allowed":24,"needed":18}`,
      `"e":{"green":15,"outcome":"missed_high","allowed":24,"needed":18}`,
    ]

    opening = `{"attempts":{` + old_putts.join(",")
    write_file("putts.json", opening + "}}\n")
    first = open_window(1)
    first.type_text("\rdddss \r")
    wait(1s)
    expect screen_of(first).contains("You   6 in right, 14 ft")
    for window in [first, open_window(2)] {
      expect panel_of(window).ends_with(
        "Your record: 6 putts Holed 0 Missed high 2 Short 1 Missed low 3 ●▼▼●▲▼ "
          + "No habit: too little curve (▼) on 3 of 6, too much (▲) on 1."
      )
    }

    expect read_file("putts.json") is some(saved) and saved.starts_with(opening + ",")
  })
}

test "a short putt keeps the mark that it had, whichever version saved it" with scenarios {
  scenarios.run(main.main, autostart: false, () => {
    // The version before saved this for the same putt.
    opening = `{"attempts":{"a":{"green":27,"outcome":"short","allowed":22,"needed":18}`
    is_in_record = each(false, true)
    if is_in_record { write_file("putts.json", opening + "}}\n") }

    first = open_window(27)
    play_in(first, 27, Putt { aim: 22, strength: 126 })
    mark = if is_in_record { "▲" } else { "●" }
    expect marks_on(first) == mark and screen_of(first).contains("Too soft to judge the line.")
    first.type_text("q")
    expect first.wait_for_exit(10s) == 0 and marks_on(open_window(1)) == mark
    expect read_file("putts.json") is some(saved)
      and saved.starts_with(opening + ",") == is_in_record
  })
}

test "the putts in an older record have no tee, and keep their marks" with scenarios {
  scenarios.run(main.main, autostart: false, () => {
    old_putts = [
      `"a":{"green":11,"outcome":"holed","allowed":10,"needed":18}`,
      `"b":{"green":12,"outcome":"missed_low","allowed":10,"needed":18,"wide":7}`,
      `"c":{"green":13,"outcome":"short","allowed":10,"needed":18}`,
      `"d":{"green":14,"outcome":"missed_low","allowed":10,"needed":18,"wide":2}`,
      `"e":{"green":15,"outcome":"missed_high","allowed":24,"needed":18,"wide":4}`,
    ]

    opening = `{"attempts":{` + old_putts.join(",")
    write_file("putts.json", opening + "}}\n")
    window = open_window(7)
    expect marks_on(window) == "●▼▼●▲"
    window.type_text("w".repeat(13) + "s".repeat(7) + "t" + best_on_7)
    wait(1s)
    expect panel_of(window).contains("Your record: 6 putts") and marks_on(window) == "●▼▼●▲●"
    window.type_text("f")
    wait(1s)
    expect panel_of(window).ends_with("On it 1, early 0, late 0, aside 0")
    expect read_file("putts.json") is some(saved) and saved.starts_with(opening + ",")
  })
}

test "a verdict that was saved when the stretch was counted another way is kept" with scenarios {
  scenarios.run(main.main, autostart: false, () => {
    // The version before saved this for the same tee and the same putt as she plays here.
    old_putt = `{"green":117,"outcome":"short","allowed":-72,"needed":18,"tee":"early"}`
    opening = `{"attempts":{"a":` + old_putt
    write_file("putts.json", opening + "}}\n")
    window = open_window(117)
    window.type_text("w".repeat(11) + "d".repeat(6) + "t")
    play_in(window, 117, Putt { aim: 72, strength: 168 })
    window.type_text("f")
    wait(1s)
    expect panel_of(window).ends_with("On it 0, early 1, late 0, aside 0")
    expect saved_tees() == [some(:early), some(:on_it)]
    expect read_file("putts.json") is some(saved) and saved.starts_with(opening + ",")
  })
}

test "two windows that tee one green at once count just the tee that's saved first" with scenarios {
  scenarios.run(main.main, autostart: false, () => {
    windows = [open_window(7), open_window(7)]
    simulate(only: [], () => {
      windows[0].type_text("t" + best_on_7 + "f")
      windows[1].type_text("wwwwwt" + best_on_7 + "f")
      wait(1m)
    })

    tees = saved_tees().filter(tee => tee is not none)
    expect tees.size == 2 and tees.has(some(:early)) and tees.has(some(:on_it))
    counts = if tees[0] == some(:early) { "On it 0, early 1" } else { "On it 1, early 0" }
    for window in windows {
      expect panel_of(window).ends_with("{counts}, late 0, aside 0")
    }
  })
}

test "a window that leafs leaves the file alone, while another saves a putt" with scenarios {
  scenarios.run(main.main, autostart: false, () => {
    (leafer, putter) = (open_window(1), open_window(2))
    simulate(only: [], () => {
      leafer.type_text("\r \rrwt]]][")
      putter.type_text(one_putt)
      wait(1m)
    })

    saved = saved_text()
    expect screen_of(leafer).contains("Green 3,") and putts_by_green() == [1, 1, 0]
    leafer.type_text("wwt[[]q")
    expect leafer.wait_for_exit(10s) == 0 and saved_text() == saved
  })
}

test "a stroll is kept in its own window, and for that sitting alone" with scenarios {
  scenarios.run(main.main, autostart: false, () => {
    (first, second) = (open_window(3), open_window(4))
    simulate(only: [], () => {
      first.type_text("w".repeat(10) + "s".repeat(10) + "]")
      second.type_text("[www\r \r")
      wait(1m)
    })

    // Her putt on green 4 brings in the other window's putt on green 3, which ended only its
    // stroll.
    first.type_text(one_putt + "[")
    wait(1s)
    expect screen_of(first).contains("Green 3,") and screen_of(first).contains(" 0 steps left")
    expect screen_of(first).contains("Your record: 2 putts")
    expect screen_of(open_window(3)).contains("20 steps left")

    first.type_text("q")
    expect first.wait_for_exit(10s) == 0 and screen_of(open_window(3)).contains("20 steps left")
  })
}
