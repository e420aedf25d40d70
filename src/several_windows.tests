// Playing in several windows at once, which share the record's file.
import server/scenarios { wait }
import ./main
import ./testing/machine {
  best_on_7, one_putt, open_window, panel_of, putts_by_green, saved_tees, saved_text, screen_of,
}

test "three windows at once count each putt once" with scenarios {
  scenarios.run(main.main, autostart: false, () => {
    windows = List.filled_by(3, index => open_window(index + 1))
    simulate(only: [], () => {
      for round in 0..3 {
        for window in windows[round..] { window.type_text(one_putt) }
        wait(1s)
      }

      for window in windows { window.type_text("q") }
      for window in windows { expect window.wait_for_exit(10m) == 0 }
    })

    expect putts_by_green() == [1, 2, 3]
  })
}

test "two windows that save at the same moment keep both putts" with scenarios {
  scenarios.run(main.main, autostart: false, () => {
    windows = [open_window(1), open_window(2)]
    simulate(only: [], () => {
      for window in windows { window.type_text("\r q") }
      for window in windows { expect window.wait_for_exit(10m) == 0 }
    })

    expect putts_by_green() == [1, 1, 0]
  })
}

test "a green that she has seen in one window isn't a fresh read in another" with scenarios {
  scenarios.run(main.main, autostart: false, () => {
    (first, second) = (open_window(1), open_window(1))
    first.type_text("\r \r")
    wait(1s)
    expect screen_of(first).contains("Too little curve") and screen_of(first).contains("▼")

    // She copies the best putt from the first window's review.
    second.type_text("\rdddddss \r")
    wait(1s)
    expect screen_of(second).contains("It's in the cup!")
    expect screen_of(second).contains("Your record: 2 putts")
    expect screen_of(second).contains("▼")
  })
}

test "two windows that tee one green at once count just the tee that's saved first" with scenarios {
  scenarios.run(main.main, autostart: false, () => {
    windows = [open_window(7), open_window(7)]
    simulate(only: [], () => {
      windows[0].type_text("t" + best_on_7 + "f")
      windows[1].type_text("wwwwwt" + best_on_7 + "f")
      wait(1m)
    })

    tees = saved_tees().filter(tee => tee is not none)
    expect tees.size == 2 and tees.has(some(:early)) and tees.has(some(:on_it))
    counts = if tees[0] == some(:early) { "On it 0, early 1" } else { "On it 1, early 0" }
    for window in windows {
      expect panel_of(window).ends_with("{counts}, late 0, aside 0")
    }
  })
}

test "a window that leafs leaves the file alone, while another saves a putt" with scenarios {
  scenarios.run(main.main, autostart: false, () => {
    (leafer, putter) = (open_window(1), open_window(2))
    simulate(only: [], () => {
      leafer.type_text("\r \rrwt]]][")
      putter.type_text(one_putt)
      wait(1m)
    })

    saved = saved_text()
    expect screen_of(leafer).contains("Green 3,") and putts_by_green() == [1, 1, 0]
    leafer.type_text("wwt[[]q")
    expect leafer.wait_for_exit(10s) == 0 and saved_text() == saved
  })
}

test "a stroll is kept in its own window, and for that sitting alone" with scenarios {
  scenarios.run(main.main, autostart: false, () => {
    (first, second) = (open_window(3), open_window(4))
    simulate(only: [], () => {
      first.type_text("w".repeat(10) + "s".repeat(10) + "]")
      second.type_text("[www\r \r")
      wait(1m)
    })

    // Her putt on green 4 brings in the other window's putt on green 3, which ended only its
    // stroll.
    first.type_text(one_putt + "[")
    wait(1s)
    expect screen_of(first).contains("Green 3,") and screen_of(first).contains(" 0 steps left")
    expect screen_of(first).contains("Your record: 2 putts")
    expect screen_of(open_window(3)).contains("20 steps left")

    first.type_text("q")
    expect first.wait_for_exit(10s) == 0 and screen_of(open_window(3)).contains("20 steps left")
  })
}
