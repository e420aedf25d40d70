// Plays the trainer by its keys. A Session runs the view with no terminal.
import colors { ColorSupport }
import extra/term_ui as ui
import extra/tui
import ../app { App }
import ../green
import ../record { Record }
import ../rolling { Putt }
import ../view
import ./keys { keys_to_line_up, keys_to_play }
import ./screen { Review, Screen }

pub type Player { pub app: App, pub session: ui.Session }

pub fn Player.new(
  number: green.Number,
  size: (Int, Int) = (80, 24),
  take record: Record = Record(),
) -> Player {
  Player { app: App(number, record), session: ui.Session.new(size) }
}

pub fn Player.frame(edit self) -> tui.Frame {
  @session.render((edit provider) => with ui.View = edit provider { view.show(edit @app, none) })
}

// Returns the text on the screen after these keys are typed.
pub fn Player.press(edit self, keys: Str) -> Text {
  @session.send_keys(keys, uses_alt: false)
  @frame().text()
}

// Goes from the stroll to having this putt lined up, or the nearest that the keys can choose.
pub fn Player.line_up(edit self, putt: Putt) -> Text {
  @press(keys_to_line_up(@app.visit.putt, putt))
}

// Lines up the putt, strikes it and skips to its review.
pub fn Player.play(edit self, putt: Putt) -> Text { @press(keys_to_play(@app.visit.putt, putt)) }

pub fn Player.play_best(edit self) -> Text { @play(@app.green.best) }

// Returns a player who is reviewing this putt, which was her first.
pub fn review_of(number: green.Number, putt: Putt) -> Player {
  var player = Player(number)
  _ = player.play(putt)
  player
}

pub fn Player.screen(edit self) -> Screen { Screen.of(@frame()) }

pub fn Player.review(edit self) -> Review { @screen().review() }

// Returns what a terminal with these colors shows, once it has been sent the nearest that it has.
pub fn Player.screen_in(edit self, palette: ColorSupport) -> Screen {
  var display = tui.Display.new(tui.Modes { palette }), terminal = tui.Pane.new(80, 24, 0)
  _ = terminal.push(display.draw(@frame()).bytes)
  Screen.of(terminal.frame(0))
}

// Returns the words beside the chart when she starts with this record.
pub fn panel_for(record: Record) -> Text { Player(99, record: record).screen().panel_words() }
