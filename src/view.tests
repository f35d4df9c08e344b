// A Session runs the view with no terminal.
import extra/tui { Frame }

type Cook { app: App, screen: Screen, session: ui.Session }

fn Cook.new(text: Str, size: (Int, Int) = (80, 24)) -> Cook {
  var cook = Cook { app: App.new(text), screen: Screen.new(), session: ui.Session.new(size) }
  _ = cook.frame()
  cook
}

fn Cook.frame(edit self) -> Frame {
  @session.render((edit provider) => with ui.View = edit provider { show(edit @app, edit @screen) })
}

// Returns the text on the screen after these keys are typed.
fn Cook.press(edit self, keys: Str) -> Text {
  @session.send_keys(keys)
  @frame().text()
}

const up = "\x1b[A"
const down = "\x1b[B"
const end = "\x1b[F"
const page_down = "\x1b[6~"
const ctrl_end = "\x1b[1;5F"

test "an empty page says what to type" {
  var cook = Cook.new("")
  expect cook.press("").contains("Dinner at 7:30")
    and not cook.press("q").contains("Dinner at 7:30")
}

test "keys edit the page, and can be undone" {
  var cook = Cook.new("")
  _ = cook.press("Pie\rChopp\x7f{up}{end}s")
  expect cook.app.text == "Pies\nChop"
  _ = cook.press("\x1a")
  expect cook.app.text == "Pie\nChop"
  _ = cook.press("\x12")
  expect cook.app.text == "Pies\nChop"
}

test "the margin marks a step with no time until it has one" {
  var cook = Cook.new("Pie\nChop\nBake for an hour at 180")
  expect cook.press("").contains("│ ? Chop") and cook.press("").contains("│◆  Bake")
  screen = cook.press("{down}{end} for 2 hours")
  expect screen.contains("│◆  Chop for 2 hours") and screen.contains("│   Bake")
}

test "the page scrolls to keep the cursor in sight" {
  var cook = Cook.new("Top\n{"Stir.\n".repeat(60)}Bottom")
  expect not cook.press("{page_down}{page_down}").contains("   Top")
  expect cook.press(ctrl_end).contains("? Bottom")
}

test "any text can be shown and typed into, on a screen of any size" (
  text: Text,
  keys: Text,
  columns: u8,
  rows: u8,
) {
  var cook = Cook.new(text, (columns, rows % 40))
  _ = cook.press(keys)
  (wrapped, _) = cook.app.editor.rows(20)
  expect wrapped.flat_map(row => row.map(run => run.text)).join("") == "{cook.app.text} "
}
