// A Session runs the view with no terminal.

const up = "\x1b[A"
const left = "\x1b[D"

type Player { app: App, session: ui.Session }

fn Player.new(app: App, size: (Int, Int) = (80, 24)) -> Player {
  Player { app, session: ui.Session.new(size) }
}

fn Player.frame(edit self) -> tui.Frame {
  @session.render((edit provider) => with ui.View = edit provider { show(edit @app) })
}

// Returns the text on the screen after these keys are typed.
fn Player.press(edit self, keys: Str) -> Text {
  @session.send_keys(keys)
  @frame().text()
}

test "arrows and letters walk, and the screen shows the tilt where she stands" {
  var player = Player(App(1))
  expect player.press("").contains("20 steps left")
  screen = player.press("{up}{up}wk{left}ahdsj")
  expect player.app.stroll.feet == stroll.Spot { x: -2, y: 2 }
  expect screen.contains("10 steps left")
}

test "she's told when the stroll is over" {
  var player = Player(App(1))
  screen = player.press("ad".repeat(15))
  expect screen.contains("0 steps left") and screen.contains("end of your stroll")
}

test "a window that's too small says so, and only q works" {
  var player = Player(App(1), (79, 24))
  expect player.press("w").contains("at least 80 by 24") and player.app.stroll.steps_left() == 20
  _ = player.press("q")
  expect player.session.has_quit()
}

test "a screen of any size can be drawn" (columns: u8, rows: u8) {
  var player = Player(App(1), (Int(columns), Int(rows)))
  _ = player.press("w")
}
