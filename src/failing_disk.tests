// Saving her putts when the disk fails, or the program crashes.
import server/scenarios { main_host, wait }
import ./main
import ./testing/machine { best_on_7, marks_on, one_putt, open_window, putts_by_green, screen_of }

test "a putt that couldn't be saved is saved later, once" with scenarios {
  scenarios.run(main.main, autostart: false, () => {
    window = open_window(1)
    main_host().set_disk_fault(each(:full, :error, :error_after(1)))
    window.type_text(one_putt)
    wait(1s)
    expect screen_of(window).contains("isn't saved")

    main_host().set_disk_fault(:ok)
    more = each(0, 1)
    window.type_text(one_putt.repeat(more) + "q")
    expect window.wait_for_exit(10s) == 0 and putts_by_green() == [1 + more, 0, 0]
  })
}

test "a putt that couldn't be saved isn't lost by leafing away from its green" with scenarios {
  scenarios.run(main.main, autostart: false, () => {
    window = open_window(1)
    main_host().set_disk_fault(:full)
    window.type_text(one_putt + "]")
    wait(1s)
    expect screen_of(window).contains("Green 2,") and screen_of(window).contains("isn't saved")

    main_host().set_disk_fault(:ok)
    window.type_text("]q")
    expect window.wait_for_exit(10s) == 0 and putts_by_green() == [1, 0, 0]
  })
}

test "a putt that's saved late counts as played late" with scenarios {
  scenarios.run(main.main, autostart: false, () => {
    (first, second) = (open_window(7), open_window(7))
    main_host().set_disk_fault(:full)
    first.type_text("\r \r")
    wait(1s)
    expect screen_of(first).contains("isn't saved") and marks_on(first) == "▼"

    main_host().set_disk_fault(:ok)
    for (window, keys) in [(second, best_on_7 + "q"), (first, "q")] {
      window.type_text(keys)
      expect window.wait_for_exit(10s) == 0
    }

    later = open_window(1)
    expect screen_of(later).contains("Your record: 2 putts") and marks_on(later) == "●"
  })
}

test "the warning goes once a save works" with scenarios {
  scenarios.run(main.main, autostart: false, () => {
    window = open_window(1)
    for is_full in [true, false] {
      main_host().set_disk_fault(if is_full { :full } else { :ok })
      window.type_text(one_putt)
      wait(1s)
      expect screen_of(window).contains("isn't saved") == is_full
    }

    expect putts_by_green() == [2, 0, 0]
  })
}

test "no crash or disk fault loses an earlier putt, or counts one twice" with scenarios {
  scenarios.run(main.main, autostart: false, () => {
    earlier = open_window(1)
    earlier.type_text(one_putt + "q")
    expect earlier.wait_for_exit(10s) == 0

    window = open_window(2)
    exit_code = simulate(() => {
      for keys in [one_putt, one_putt, "q"] {
        window.type_text(keys)
        wait(1s)
      }

      window.wait_for_exit(10m)
    })

    putts = putts_by_green()
    expect putts[0] == 1 and putts[1] <= 2
    if exit_code == 0 { expect putts[1] == 2 }
  })
}
