// A Session runs the view with no terminal.
import extra/tui { Frame }
import ./dinners { Dinner, Written }

type Cook { app: App, screen: Screen, session: ui.Session }

fn Cook.new(text: Str, size: (Int, Int) = (80, 24)) -> Cook {
  var cook = Cook { app: App.new(text), screen: Screen.new(), session: ui.Session.new(size) }
  _ = cook.frame()
  cook
}

fn Cook.frame(edit self) -> Frame {
  @session.render((edit provider) => with ui.View = edit provider { show(edit @app, edit @screen) })
}

// Returns the text on the screen after these keys are typed.
fn Cook.press(edit self, keys: Str) -> Text {
  @session.send_keys(keys)
  @frame().text()
}

const up = "\x1b[A"
const down = "\x1b[B"
const end = "\x1b[F"
const page_down = "\x1b[6~"
const ctrl_end = "\x1b[1;5F"

test "an empty page says what to type" {
  var cook = Cook.new("")
  expect cook.press("").contains("Fish pie") and not cook.press("q").contains("Fish pie")
}

test "keys edit the page, and can be undone" {
  var cook = Cook.new("")
  expect cook.press("Pie\rChopp\x7f{up}{end}s").contains("ctrl+z undo")
  expect cook.app.text == "Pies\nChop"
  _ = cook.press("\x1a")
  expect cook.app.text == "Pie\nChop"
  _ = cook.press("\x12")
  expect cook.app.text == "Pies\nChop"
}

test "the margin marks a step with no time until it has one" {
  var cook = Cook.new("Pie\nChop\nBake for an hour at 180")
  expect cook.press("").contains("│ ? Chop") and cook.press("").contains("│◆  Bake")
  screen = cook.press("{down}{end} for 2 hours")
  expect screen.contains("│◆  Chop for 2 hours") and screen.contains("│   Bake")
}

test "the page scrolls to keep the cursor in sight" {
  var cook = Cook.new("Top\n{"Stir.\n".repeat(60)}Bottom")
  expect not cook.press("{page_down}{page_down}").contains("   Top")
  expect cook.press(ctrl_end).contains("? Bottom")
}

test "any text can be shown and typed into, on a screen of any size" (
  text: Text,
  keys: Text,
  columns: u8,
  rows: u8,
) {
  set_time_limit(120s)  // Each of some thousands of keys has the page read again.
  var cook = Cook.new(text, (columns, rows % 40))
  _ = cook.press(keys)
  (wrapped, _) = cook.app.editor.rows(20)
  expect wrapped.flat_map(row => row.map(run => run.text)).join("") == "{cook.app.text} "
}

const two_dishes = "Dinner at 19:00\n\nPie\nChop 5 min.\nBake 30 min at 180.\n\nPeas\nBoil 3 min."

test "the plan and the margin follow each key" {
  var cook = Cook.new(two_dishes)
  before = cook.press("")
  expect before.contains("  18:15 Heat the oven to 180°C.")
  expect before.contains("  18:25 Pie: Chop 5 min.") and before.contains("◆ 18:30 Pie: Bake")
  expect before.contains("  18:57 Peas: Boil") and before.contains("  19:00 Serve.")
  expect before.contains("◆ Start at 18:15, forced by Pie: Bake 30 min at 180.")

  after = cook.press("{ctrl_end} Chill for an hour.")
  expect after.contains("◆ Start at 17:57, forced by Peas: Chill for an hour.")
}

test "the margin says what's missing" {
  (text, message) = each(
    ("Pie\nChop 5 min.", "? No serving time."),
    ("7pm\nPie\nChop. Stir.", "? 2 steps with no time"),
    ("7pm\nPie\nBake 5 min.", "? 1 step with no oven temperature."),
    ("7pm\nPie\nChop 5 min.\n\nSeason well", "? \"Season well\" is a title with no steps."),
  )

  var cook = Cook.new(text)
  expect cook.press("").contains(message)
}

test "a step that's chosen in the plan is the one that's edited" {
  var cook = Cook.new(two_dishes)
  _ = cook.press("\t{down}{down}{down}\rGently ")
  expect cook.app.text.ends_with("Peas\nGently Boil 3 min.")
}

test "Enter on an oven row edits the first step that it's for" {
  page = "7pm\nBeef\nRub 1 min.\nRoast 20 min at 220.\nRoast 1 hour at 160.\n\nLeeks\nRoast 5 min at 160."
  (moves, step) = each((0, "Roast 20 min"), (3, "Roast 1 hour"))
  var cook = Cook.new(page)
  _ = cook.press("\t{down.repeat(moves)}\rNow ")
  expect cook.app.text == page.replace(step, "Now {step}")
}

test "the cursor chooses its step in the plan, and not the oven row for that step" {
  var cook = Cook.new(two_dishes)
  _ = cook.press("{down.repeat(4)}\t{up}\rFirst ")
  expect cook.app.text == two_dishes.replace("Chop", "First Chop")
}

test "the plan scrolls to the step under the cursor" {
  var cook = Cook.new("7pm\nPie\n{"Stir 1 min.\n".repeat(60)}Carve 2 min.")
  expect not cook.press("").contains("Pie: Carve 2 min. [")
  expect cook.press(ctrl_end).contains("Pie: Carve 2 min. [")
}

// Returns the lines inside the left or the right panel, without its scroll bar or its blank end.
fn panel_lines(screen: Str, panel: Size) -> List<Text> {
  var lines = screen.lines()
    .filter_map(line => line.split_text("│").get(1 + 2 * panel))
    .map(line => "{line.trim_suffix("┃").trim_end()}")
  while lines.last() == "" { _ = lines.pop() }
  lines
}

fn single_spaced(text: Str) -> Text { text.words().list().join(" ") }

const wide = (240, 50)

test "the plan on the screen says what the saved one does" (dinner: Dinner) {
  var cook = Cook.new(dinner.page(), wide)
  screen = cook.press("")
  saved = wording.running_order(cook.app.plan).lines()
  blank = saved.find("") else panic("the head ends with a blank line")
  shown = panel_lines(screen, 1)
  expect shown.map(line => single_spaced(line.trim_prefix("◆").trim_prefix("•")))
    == saved[blank + 1..].map(line => single_spaced(line))

  // The foot, the plan and the page's margin all point to one step.
  reason = saved[blank - 1]
  named = reason.cut_text("forced by ").1 else panic("a step is named")
  expect screen.contains("◆ {reason}")
  expect shown.filter(line => line.starts_with("◆")).map(line => line.contains(" {named} ["))
    == [true]
  expect panel_lines(screen, 0)
      .filter(line => line.starts_with("◆"))
      .map(line => named.ends_with(": {line.cut(' ').1?.trim() else ""}"))
    == [true]
}

test "the margin flags just the steps that lack a time or a temperature" (dinner: Dinner) {
  var cook = Cook.new(dinner.page(), wide)
  screen = cook.press("")
  marked = panel_lines(screen, 0)
    .map(line => line.replace("◆", " "))
    .filter(line => line.starts_with(" ?"))
  flagged = dinner.steps().filter(step => not step.flags().is_empty())
  expect marked == flagged.map(step => " ? {step.sentence()}")

  untimed = flagged.count(step => step.flags().contains("no time"))
  if dinner.dial is not :countdown and untimed > 0 {
    expect screen.contains("? {untimed.with_noun("step", "steps")} with no time")
  } else {
    expect not screen.contains("with no time")
  }
}

test "on a small screen, the arrows bring all of each row and its flags into sight" (
  dinner: Dinner,
) {
  var cook = Cook.new(dinner.page(), (80, 14))
  var screen = cook.press("\t")
  for line in wording.running_order(cook.app.plan)
      .lines()
      .filter(line => line.ends_with("]") or line.contains("] ? ")) {
    expect single_spaced(panel_lines(screen, 1).join(" ")).contains(single_spaced(line))
    screen = cook.press(down)
  }
}

fn step_in(dinner: Dinner, row: Str) -> Written {
  dinner.steps().first_where(step => row.contains("{step.name()}: {step.sentence()} ["))
    else panic("the row is a step's")
}

test "the marked steps and the oven's minutes run without a break from the start to dinner" (
  written: Dinner,
) {
  var cook = Cook.new(written.page(), wide)
  dinner = written.as_read()
  rows = panel_lines(cook.press(""), 1).filter(line => not line.starts_with("("))
  marked = rows.filter(line => line.starts_with("◆") or line.starts_with("•"))
  heating = if step_in(dinner, marked[0]).kind.heat == "" { 0 } else { dinner.heat() }
  first_start = marked[0].words().get(1) else panic("a row has a start")
  expect rows[0].trim_prefix("◆").trim_prefix("•").words().first()
    == dinner.clock(dinner.minutes_before(first_start, 0) + heating)
  for at, row in marked {
    until = row.cut_text(" until ").1?.cut(']').0 else panic("a row has an end")
    next = marked.get(at + 1) else {
      expect until == dinner.clock(0)
      return
    }

    wait = dinner.wait(step_in(dinner, row), step_in(dinner, next))
    expect next.words().get(1) == dinner.clock(dinner.minutes_before(until, 0) - wait)
  }
}
