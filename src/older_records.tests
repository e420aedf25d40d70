// Records that an older version saved, whose putts lack fields that a new one has.
import server/scenarios { wait, write_file }
import ./main
import ./rolling { Putt }
import ./testing/machine {
  best_on_7, marks_on, open_window, panel_of, play_in, saved_tees, saved_text, screen_of,
}

// Returns the text of a record's file, as far as the end of these putts.
fn opening_with(putts: [Str]) -> Text { `{"attempts":{` + putts.join(",") }

fn write_record(putts: [Str]) { write_file("putts.json", opening_with(putts) + "}}\n") }

// Returns whether the file has these putts first, byte for byte, and then more.
fn has_added_to(putts: [Str]) -> Bool { saved_text().starts_with(opening_with(putts) + ",") }

test "a record that doesn't say how wide her misses were takes them to be wide" with scenarios {
  scenarios.run(main.main, autostart: false, () => {
    old_putts = [
      `"a":{"green":11,"outcome":"missed_high","allowed":10,"needed":18}`,
      `"b":{"green":12,"outcome":"missed_low","allowed":10,"needed":18}`,
      `"c":{"green":13,"outcome":"short","allowed":10,"needed":18}`,
      `"d":{"green":14,"outcome":"missed_low","allowed":24,"needed":18}`,
      `"e":{"green":15,"outcome":"missed_high","allowed":24,"needed":18}`,
    ]

    write_record(old_putts)
    first = open_window(1)
    first.type_text("\rdddss \r")
    wait(1s)
    expect screen_of(first).contains("You   6 in right, 14 ft")
    for window in [first, open_window(2)] {
      expect panel_of(window).ends_with(
        "Your record: 6 putts Holed 0 Missed high 2 Short 1 Missed low 3 ●▼▼●▲▼ "
          + "No habit: too little curve (▼) on 3 of 6, too much (▲) on 1."
      )
    }

    expect has_added_to(old_putts)
  })
}

test "a short putt keeps the mark that it had, whichever version saved it" with scenarios {
  scenarios.run(main.main, autostart: false, () => {
    // The version before saved this for the same putt.
    old_putts = [`"a":{"green":27,"outcome":"short","allowed":22,"needed":18}`]
    is_in_record = each(false, true)
    if is_in_record { write_record(old_putts) }

    first = open_window(27)
    play_in(first, 27, Putt { aim: 22, strength: 126 })
    mark = if is_in_record { "▲" } else { "●" }
    expect marks_on(first) == mark and screen_of(first).contains("Too soft to judge the line.")
    first.type_text("q")
    expect first.wait_for_exit(10s) == 0 and marks_on(open_window(1)) == mark
    expect has_added_to(old_putts) == is_in_record
  })
}

test "the putts in an older record have no tee, and keep their marks" with scenarios {
  scenarios.run(main.main, autostart: false, () => {
    old_putts = [
      `"a":{"green":11,"outcome":"holed","allowed":10,"needed":18}`,
      `"b":{"green":12,"outcome":"missed_low","allowed":10,"needed":18,"wide":7}`,
      `"c":{"green":13,"outcome":"short","allowed":10,"needed":18}`,
      `"d":{"green":14,"outcome":"missed_low","allowed":10,"needed":18,"wide":2}`,
      `"e":{"green":15,"outcome":"missed_high","allowed":24,"needed":18,"wide":4}`,
    ]

    write_record(old_putts)
    window = open_window(7)
    expect marks_on(window) == "●▼▼●▲"
    window.type_text("w".repeat(13) + "s".repeat(7) + "t" + best_on_7)
    wait(1s)
    expect panel_of(window).contains("Your record: 6 putts") and marks_on(window) == "●▼▼●▲●"
    window.type_text("f")
    wait(1s)
    expect panel_of(window).ends_with("On it 1, early 0, late 0, aside 0")
    expect has_added_to(old_putts)
  })
}

test "a verdict that was saved when the stretch was counted another way is kept" with scenarios {
  scenarios.run(main.main, autostart: false, () => {
    // The version before saved this for the same tee and the same putt as she plays here.
    old_putts = [`"a":{"green":117,"outcome":"short","allowed":-72,"needed":18,"tee":"early"}`]
    write_record(old_putts)
    window = open_window(117)
    window.type_text("w".repeat(11) + "d".repeat(6) + "t")
    play_in(window, 117, Putt { aim: 72, strength: 168 })
    window.type_text("f")
    wait(1s)
    expect panel_of(window).ends_with("On it 0, early 1, late 0, aside 0")
    expect saved_tees() == [some(:early), some(:on_it)]
    expect has_added_to(old_putts)
  })
}
