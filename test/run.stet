// Types into the built program, PROGRAM, on a terminal of its own, and checks what it draws and
// saves.
import exec
import io
import settings
import tasks
import extra/tui

type Running { child: exec.Child, screen: tui.Pane }

fn start(folder: Path) -> Running {
  program = settings.program("PROGRAM") else panic("PROGRAM isn't set")
  options = exec.Start {
    input: :terminal,
    output: :terminal,
    rows: 24,
    columns: 100,
    input_permit: exec.any_input(),
  }

  page = exec.any_argument("{folder.display()}/page.txt")
  plan = exec.any_argument("{folder.display()}/plan.txt")
  :started(child) = exec.start("{program} {page} {plan}", options) else panic("it didn't start")
  Running { child, screen: tui.Pane.new(100, 24, 0) }
}

// Types the keys, and plays the program's output on a terminal emulator until that shows `text`.
fn Running.press(edit self, keys: Str, text: Str) {
  terminal = Exec.stream(@child, :input) else panic("it has no terminal")
  terminal.add(keys.bytes)
  while not @screen.frame(0).text().contains(text) {
    output = tasks.limit_waits(30s, () => terminal.next()) catch _ { none }
    _ = @screen.push(output else panic("it didn't show {text}, but {@screen.frame(0).text()}"))
  }
}

fn Running.quit(edit self) {
  terminal = Exec.stream(@child, :input) else panic("it has no terminal")
  terminal.add("\x11".bytes)

  // Read to the end, since it can't end while the terminal's buffer is full.
  while tasks.limit_waits(30s, () => terminal.next()) is not none {}
  if not exec.wait_for_end(@child) is :exited(0) { panic("it didn't end cleanly") }
}

fn type_a_dinner(folder: Path) {
  var running = start(folder)
  running.press("", "Type a serving time")
  running.press("Dinner at 7\rPie\rChop", "? Chop")
  running.press(
    " for five minutes. Bake for an hour at 180.",
    "Start at 5:45pm, forced by Pie: Bake",
  )
  running.press("\x13", "Saved the running order")
  running.quit()

  if not io.read_text("{folder}/plan.txt").contains("6:00pm  Pie: Bake") {
    panic("no running order")
  }

  if not io.read_text("{folder}/plan.txt").contains("5:45pm  Heat the oven to 180°C.") {
    panic("the oven isn't heated")
  }

  if not io.read_text("{folder}/page.txt").ends_with("at 180.") { panic("the page wasn't saved") }
}

// The soufflé moves to the end of the plan as the phrase is typed.
fn serve_at_once(folder: Path) {
  stew = "Stew\nChop for 30 minutes. Bake at 160 for an hour."
  souffle = "Soufflé\nWhisk for 5 minutes. Bake at 200 for 20 minutes. Serve"
  io.save("{folder}/page.txt", "Dinner at 7\n\n{stew}\n\n{souffle}")
  var running = start(folder)
  running.press("", "Start at 5:15pm")
  running.press("\x1b[1;5F immediately.", "Start at 4:59pm")
  running.press("", "6:39pm Soufflé: Bake")
  running.quit()
}

// The pie gets out of the way as the cake's oven is turned off.
fn turn_the_oven_off(folder: Path) {
  pie = "Pie\nBake at 180 for 60 minutes."
  cake = "Cake\nBake at 180 for 30 minutes. Turn the oven"
  io.save("{folder}/page.txt", "Dinner at 7\n\n{pie}\n\n{cake}")
  var running = start(folder)
  running.press("", "Start at 5:45pm")
  running.press("\x1b[1;5F off. Cool for 30 minutes.", "Start at 5:14pm")
  running.press("", "[oven off until")
  running.quit()
}

// A hundred dishes of ten steps are far more than one cook makes. Every other one is served at
// once.
fn open_a_banquet(folder: Path) {
  var page = "Dinner at 7\n"
  for dish in 0..100 {
    steps = "Chop for {1 + dish % 7} minutes. Bake {10 + dish} minutes at {160 + dish % 5 * 10}.\n"
    page.add("\nDish {dish}\n{steps.repeat(5)}")
    if dish % 2 == 0 { page.add("Slice for 2 minutes and serve at once.\n") }
  }

  io.save("{folder}/page.txt", page)
  var running = start(folder)
  running.press("", "forced by")
  running.press("\x1b[1;5FSeason.", "1 step with no time")

  // The file still has the first dinner's running order, so it takes a Ctrl-O.
  running.press("\x13", "Ctrl-O overwrites")
  if not io.read_text("{folder}/plan.txt").contains("Pie: Bake") { panic("it didn't ask first") }
  running.press("\x0f", "Saved the running order")
  running.quit()

  if io.read_text("{folder}/plan.txt").count(" until ") != 1051 { panic("a step is missing") }
}

fn main() {
  io.with_temp_folder(folder => {
    type_a_dinner(folder)
    serve_at_once(folder)
    turn_the_oven_off(folder)
    open_a_banquet(folder)
  })
}
