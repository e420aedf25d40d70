// Plays the trainer by its keys. A Session runs the view with no terminal.
import colors { ColorSupport }
import extra/term_ui as ui
import extra/tui
import ../app { App }
import ../green
import ../record { Record }
import ../rolling
import ../view
import ./screen { Screen }

pub type Player { pub app: App, pub session: ui.Session }

pub fn Player.new(
  number: green.Number,
  size: (Int, Int) = (80, 24),
  take record: Record = Record(),
) -> Player {
  Player { app: App(number, record), session: ui.Session.new(size) }
}

pub fn Player.frame(edit self) -> tui.Frame {
  @session.render((edit provider) => with ui.View = edit provider { view.show(edit @app, none) })
}

// Returns the text on the screen after these keys are typed.
pub fn Player.press(edit self, keys: Str) -> Text {
  @session.send_keys(keys, uses_alt: false)
  @frame().text()
}

// Returns the keys that go from the stroll to having this putt lined up.
pub fn keys_to_line_up(app: App, putt: rolling.Putt) -> Text {
  (right, harder) = ((putt.aim - app.putt.aim) / 2, (putt.strength - app.putt.strength) / 6)
  "\r"
    + (if right < 0 { "a" } else { "d" }).repeat(right.abs())
    + (if harder < 0 { "s" } else { "w" }).repeat(harder.abs())
}

// Strikes the putt, or the nearest that the keys can choose, and skips to its review.
pub fn review_of(number: green.Number, putt: rolling.Putt) -> Player {
  var player = Player(number)
  _ = player.press(keys_to_line_up(player.app, putt) + " \r")
  player
}

// Strikes the putt from the stroll, and skips to its review.
pub fn Player.play(edit self, putt: rolling.Putt) -> Text {
  @press(keys_to_line_up(@app, putt) + " \r")
}

pub fn Player.play_best(edit self) -> Text { @play(@app.green.best) }

pub fn Player.screen(edit self) -> Screen { Screen.of(@frame()) }

// Returns what a terminal with these colors shows, once it has been sent the nearest that it has.
pub fn Player.screen_in(edit self, palette: ColorSupport) -> Screen {
  var display = tui.Display.new(tui.Modes { palette }), terminal = tui.Pane.new(80, 24, 0)
  _ = terminal.push(display.draw(@frame()).bytes)
  Screen.of(terminal.frame(0))
}
