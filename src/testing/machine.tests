// Plays copies of the real main on a simulated machine, each in a window, with one record's file.
import json
import extra/tui
import server/scenarios { HostProcess, read_file, start_command, wait }
import ../green { Green }
import ../record { Record }
import ../rolling { Putt }
import ../tee { Verdict }
import ./keys { keys_to_play }
import ./screen { Screen }

pub fn open_window(green: Int) -> HostProcess {
  window = start_command("--record putts.json --green {green}", has_terminal: true)
  wait(1s)
  window
}

// Strikes a putt, skips its roll and goes back to the same green.
pub const one_putt = "\r \rr"

// These keys play green 7's best putt, which bends most from 3 to 6 ft out.
pub const best_on_7 = "\rdddddddsss \r"

// Plays a putt on this green, where she hasn't aimed yet, and skips to its review.
pub fn play_in(window: HostProcess, green: Int, putt: Putt) {
  window.type_text(keys_to_play(Green(green).level_putt(), putt))
  wait(1s)
}

fn frame_of(window: HostProcess) -> tui.Frame {
  var pane = tui.Pane.new(80, 24, 0)
  _ = pane.push(window.terminal_output().bytes)
  pane.frame(0)
}

pub fn screen_of(window: HostProcess) -> Text { frame_of(window).text() }

pub fn panel_of(window: HostProcess) -> Text { Screen.of(frame_of(window)).panel_words() }

pub fn marks_on(window: HostProcess) -> Text { Screen.of(frame_of(window)).marks() }

pub fn saved_text() -> Text { read_file("putts.json") else panic("there's no record") }

pub fn saved_record() -> Record { json.decode<Record>(saved_text()) }

// Counts the attempts on each of greens 1 to 3.
pub fn putts_by_green() -> List<Int> {
  record = saved_record()
  List.filled_by(3, index => record.attempts.count((_, attempt) => attempt.green == index + 1))
}

pub fn saved_tees() -> List<Verdict?> { saved_record().attempts.map((_, attempt) => attempt.tee) }
