// These tests run the real main on a simulated machine, with a terminal and a disk.
import extra/tui
import server/scenarios {
  HostProcess, becomes_true, read_file, remove_file, start_command, write_file,
}
import ./wording

const ctrl_c = "\x03"
const ctrl_o = "\x0f"
const ctrl_q = "\x11"
const ctrl_s = "\x13"
const leave_full_screen = "\x1b[?1049l"

fn screen(app: HostProcess) -> Text {
  var pane = tui.Pane.new(80, 24, 0)
  _ = pane.push(app.terminal_output().bytes)
  pane.frame(0).text()
}

// Types the keys, and waits for the screen to show the text.
fn press(app: HostProcess, keys: Str, expected: Str) {
  app.type_text(keys)
  expect becomes_true(3s, () => screen(app).contains(expected))
}

fn start(arguments: Str = "") -> HostProcess {
  app = start_command(arguments, has_terminal: true)
  expect becomes_true(1s, () => screen(app).contains("save running order"))
  app
}

test "the cook types a page, saves its running order, and comes back to it" with scenarios {
  scenarios.run(main, autostart: false, () => {
    app = start()
    press(app, ctrl_s, "no steps to save")
    press(
      app,
      "7pm\rEgg\rBoil for 6 minutes.{ctrl_s}",
      "Saved the running order in running-order.txt",
    )
    expect read_file("running-order.txt")?.contains("\n6:54pm  Egg: Boil for 6 minutes.") == true
    press(app, " Peel.", "save running order")
    app.type_text(ctrl_q)
    expect app.wait_for_exit(1s) == 0
    expect read_file("recipes.txt") == "7pm\nEgg\nBoil for 6 minutes. Peel."

    press(start(), "", "Start at 6:53pm")
  })
}

test "looking at a page writes nothing" with scenarios {
  scenarios.run(main, autostart: false, () => {
    app = start()
    app.type_text(ctrl_q)
    expect app.wait_for_exit(1s) == 0 and read_file("recipes.txt") is none
  })
}

test "the last keys are saved, and the screen put back, after Ctrl-C or a signal" with scenarios {
  scenarios.run(main, autostart: false, () => {
    app = start("sunday.txt")
    press(app, "Chop.", "? Chop.")
    match each(0..3) {
      0 => {
        app.type_text(ctrl_c)
        expect app.wait_for_exit(1s) == 130
      }
      1 => app.signal(:term)
      else => app.signal(:hup)
    }

    _ = app.wait_for_exit(1s)
    expect read_file("sunday.txt") == "Chop."
    expect app.terminal_output().contains(leave_full_screen)
  })
}

test "the page is saved as it's typed" with scenarios {
  scenarios.run(main, autostart: false, () => {
    press(start(), "Chop.", "? Chop.")
    expect becomes_true(2s, () => read_file("recipes.txt") == "Chop.")
  })
}

test "pasted text that begins with a byte-order mark goes on being saved" with scenarios {
  scenarios.run(main, autostart: false, () => {
    app = start()
    app.type_text("\x1b[200~\u{feff}Chop.\x1b[201~")
    expect becomes_true(2s, () => read_file("recipes.txt")?.ends_with("Chop.") == true)
    app.type_text(" Stir.")
    expect becomes_true(2s, () => read_file("recipes.txt")?.ends_with("Chop. Stir.") == true)
  })
}

test "two copies that edit one page at once don't lose each other's typing" with scenarios {
  scenarios.run(main, autostart: false, () => {
    first = start()
    second = start()
    first.type_text("Chop.")
    second.type_text("Stir.")
    expect becomes_true(
      3s,
      () => [screen(first), screen(second)].any(shown => shown.contains("isn't saved")),
    )

    (refused, unsaved) = if read_file("recipes.txt") == "Chop." {
      (second, "Stir.")
    } else {
      (first, "Chop.")
    }

    press(refused, "", "another program has changed recipes.txt")
    expect read_file("recipes.txt") != unsaved
    refused.type_text(ctrl_o)
    expect becomes_true(1s, () => not screen(refused).contains("isn't saved"))
    expect read_file("recipes.txt") == unsaved
  })
}

test "a page that can't be saved is printed at the end" with scenarios {
  scenarios.run(main, autostart: false, () => {
    app = start("no-folder/page.txt")
    press(app, "Chop.", "The page isn't saved")
    app.type_text(ctrl_q)
    expect app.wait_for_exit(1s) == 1
    expect app.terminal_output().cut_text(leave_full_screen).1?.contains("Chop.") == true
  })
}

test "the running order isn't saved over a recipe" with scenarios {
  scenarios.run(main, autostart: false, () => {
    write_file("cake.txt", "Granny's cake")
    press(start("pie.txt cake.txt"), "Chop.{ctrl_s}", "cake.txt holds something else")
    expect read_file("cake.txt") == "Granny's cake"
  })
}

test "the cook is told if the running order can't be written" with scenarios {
  scenarios.run(main, autostart: false, () => {
    press(start("pie.txt no-folder/plan.txt"), "Chop.{ctrl_s}", "The running order isn't saved")
    expect read_file("pie.txt") == "Chop."
  })
}

test "what Ctrl-S saved outlasts a power cut, and has the keys typed just before" with scenarios {
  scenarios.run(main, autostart: false, () => {
    press(start(), "7pm\rEgg\rBoil for 6 minutes. Peel.{ctrl_s}", "Saved the running order")
    scenarios.power_loss()
    expect read_file("recipes.txt") == "7pm\nEgg\nBoil for 6 minutes. Peel."
    expect read_file("running-order.txt") == """
      Running order
      Start at 6:53pm, forced by Egg: Boil for 6 minutes.

      6:53pm  Egg: Boil for 6 minutes. [burner until 6:59pm]
      6:59pm  Egg: Peel. [hands until 7:00pm] ? no time found
      7:00pm  Serve.

      """
  })
}

test "a file that isn't text isn't opened" with scenarios {
  scenarios.run(main, autostart: false, () => {
    write_file("photo.jpg", [u8(0xff), 0xd8])
    expect start_command("photo.jpg", has_terminal: true).wait_for_exit(1s) == 1
  })
}

test "the program says so if there's no terminal" with scenarios {
  scenarios.run(main, autostart: false, () => {
    outcome = scenarios.run_command("")
    expect outcome.exit_code == 1 and outcome.stderr.contains("can't use the terminal")
  })
}

// Returns what the program printed once it had put the screen back.
fn printed(app: HostProcess) -> Text {
  after =
    app.terminal_output().cut_text(leave_full_screen).1 else panic("it hasn't left the screen")
  var pane = tui.Pane.new(200, 24, 0)
  _ = pane.push(after.bytes)
  "{pane.frame(0).text().trim()}"
}

// Opens a page, types a step, and waits for it to be saved.
fn start_and_type() -> HostProcess {
  write_file("recipes.txt", "Stir.")
  app = start()
  app.type_text("Chop. ")
  expect becomes_true(2s, () => read_file("recipes.txt") == "Chop. Stir.")
  app
}

test "leaving writes my page again if its file was removed" with scenarios {
  scenarios.run(main, autostart: false, () => {
    app = start_and_type()
    remove_file("recipes.txt")
    expect read_file("recipes.txt") is none
    app.type_text(ctrl_q)
    expect app.wait_for_exit(1s) == 0 and read_file("recipes.txt") == "Chop. Stir."
  })
}

test "leaving prints my page if its file was replaced" with scenarios {
  scenarios.run(main, autostart: false, () => {
    app = start_and_type()
    write_file("recipes.txt", "Shopping")
    app.type_text(ctrl_q)
    expect app.wait_for_exit(1s) == 1 and read_file("recipes.txt") == "Shopping"
    expect printed(app).starts_with("Chop. Stir.")
    expect printed(app).contains("another program has changed recipes.txt")
  })
}

test "leaving is quiet if I changed nothing, though the file was replaced" with scenarios {
  scenarios.run(main, autostart: false, () => {
    write_file("recipes.txt", "Stir.")
    app = start()
    write_file("recipes.txt", "Shopping")
    app.type_text(ctrl_q)
    expect app.wait_for_exit(1s) == 0 and read_file("recipes.txt") == "Shopping"
    expect printed(app) == ""
  })
}

// What can happen to a page and its file while it's open.
type PageEvent = type_key | type_and_delete | move_cursor | pause | remove | replace | empty
type PageEvents = List<PageEvent> where it.size <= 6

test "after any events, a page that I changed is in its file or printed" (
  events: PageEvents,
  is_interrupted: Bool,
) with scenarios {
  scenarios.run(main, autostart: false, () => {
    write_file("recipes.txt", "Stir.")
    app = start()
    var page = "Stir.", is_changed = false, theirs: Text? = none
    for event in events {
      match event {
        :type_key => {
          app.type_text("a")
          (page, is_changed) = ("a{page}", true)
        }
        :type_and_delete => {
          app.type_text("b\x7f")
          is_changed = true
        }
        :move_cursor => app.type_text("\x1b[C\x1b[D")
        :pause => scenarios.wait(2s)
        :remove => {
          remove_file("recipes.txt")
          theirs = none
        }
        :replace | :empty => {
          text = if event is :replace { "Shopping" } else { "" }
          write_file("recipes.txt", text)
          theirs = text
        }
      }
    }

    before = read_file("recipes.txt")
    app.type_text(if is_interrupted { ctrl_c } else { ctrl_q })
    exit_code = app.wait_for_exit(1s)
    if is_changed and theirs is not none {
      expect exit_code == 1 and printed(app).starts_with("{page}\n")
      expect read_file("recipes.txt") == theirs
    } else {
      expect exit_code == if is_interrupted { 130 } else { 0 }
      expect printed(app) == ""
      expect read_file("recipes.txt") == if is_changed { page } else { before }
    }
  })
}

fn quit(app: HostProcess) {
  app.type_text(ctrl_q)
  expect app.wait_for_exit(1s) == 0
}

fn running_order() -> Text { read_file("running-order.txt") else panic("it isn't saved") }

const differs = "The running order isn't saved: running-order.txt differs"

test "Ctrl-S keeps my notes in the running order, until I press Ctrl-O" with scenarios {
  scenarios.run(main, autostart: false, () => {
    write_file("recipes.txt", "Dinner at 7\n\nEgg\nBoil for 6 minutes.")
    first = start()
    press(first, ctrl_s, "Saved the running order")
    quit(first)

    second = start()
    press(second, "\x1b[1;5F Peel.{ctrl_s}", "Saved the running order")
    plan = running_order()
    expect plan.contains("Egg: Peel.")

    write_file("running-order.txt", "{plan}Warm the plates!\n")
    second.type_text("{ctrl_s}{ctrl_s}")
    scenarios.wait(1s)
    expect running_order() == "{plan}Warm the plates!\n" and screen(second).contains(differs)
    quit(second)

    third = start()
    press(third, "{ctrl_s}{ctrl_s}", differs)
    expect running_order() == "{plan}Warm the plates!\n"
    press(third, ctrl_o, "Saved the running order")
    expect running_order() == plan
  })
}

// What can happen to the running order's file, and to the page's beside it.
type OrderEvent =
  | type_step
  | save
  | overwrite
  | reopen
  | add_note
  | put_recipe
  | empty
  | remove
  | change_page

type OrderEvents = List<OrderEvent> where it.size <= 10

fn order_of(text: Str) -> Text { wording.running_order(App.new(text).plan) }

// Expects a file to be replaced just when it holds the program's own text, or when Ctrl-O is
// pressed with its name on the screen.
fn expect_writing_kept(events: [OrderEvent]) {
  var page = "Stir."
  write_file("recipes.txt", page)
  write_file("running-order.txt", order_of(page))
  var app = start(), replaceable: List<Text> = ["", order_of(page)]
  for at, event in events {
    (order, recipes) = (read_file("running-order.txt"), read_file("recipes.txt"))
    match event {
      :type_step => {
        app.type_text("\x1b[1;5F Chop.")
        page.add(" Chop.")
        scenarios.wait(2s)
        expect read_file("running-order.txt") == order
      }
      :save => {
        app.type_text(ctrl_s)
        scenarios.wait(1s)
        is_saved = replaceable.has(order else "")
        expect read_file("running-order.txt") == if is_saved { order_of(page) } else { order }
        expect screen(app).contains("Saved the running order") == is_saved
        if is_saved { replaceable.push(order_of(page)) }

        is_offered = not is_saved and order?.starts_with("Running order\n") == true
        expect screen(app).contains(differs) == is_offered
        expect screen(app).contains("Ctrl-O overwrites running-order.txt") == is_offered
      }
      :overwrite => {
        named = screen(app).cut_text("Ctrl-O overwrites ").1?.words().first()
        app.type_text(ctrl_o)
        scenarios.wait(1s)
        is_saved = named == "running-order.txt" and order != "Granny's cake"
        expect read_file("running-order.txt") == if is_saved { order_of(page) } else { order }
        expect read_file("recipes.txt") == if named == "recipes.txt" { page } else { recipes }
        if is_saved { replaceable.push(order_of(page)) }
      }
      :reopen => {
        app.type_text(ctrl_q)
        _ = app.wait_for_exit(1s)
        expect read_file("running-order.txt") == order
        page = recipes else panic("the page is never removed")
        (app, replaceable) = (start(), ["", order_of(page)])
      }
      :add_note => write_file("running-order.txt", "{order_of(page)}Warm {at} plates!\n")
      :put_recipe => write_file("running-order.txt", "Granny's cake")
      :empty => write_file("running-order.txt", "")
      :remove => remove_file("running-order.txt")
      :change_page => write_file("recipes.txt", "Shell {at} peas.")
    }
  }
}

test "after any events, what I wrote in either file is replaced only once I'm told" (
  events: OrderEvents,
) with scenarios {
  scenarios.run(main, autostart: false, () => expect_writing_kept(events))
}

test "whatever comes just before and after Ctrl-S, what I wrote is replaced only once I'm told"
    with scenarios {
  conflict: List<OrderEvent> = each([], [:change_page, :type_step])
  around: List<OrderEvent> = [each(OrderEvent.all), :save, each(OrderEvent.all)]
  events = conflict + around + [:overwrite, :overwrite, :save]
  scenarios.run(main, autostart: false, () => expect_writing_kept(events))
}

test "when both files differ, Ctrl-O overwrites only the one that's named" with scenarios {
  scenarios.run(main, autostart: false, () => {
    app = start()
    write_file("recipes.txt", "Shopping")
    write_file("running-order.txt", "Running order\nWarm the plates!")
    press(app, "Chop.{ctrl_s}", "Ctrl-O overwrites running-order.txt")
    press(app, " Stir.", "Ctrl-O overwrites recipes.txt")
    app.type_text("{ctrl_o}{ctrl_o}")
    scenarios.wait(1s)
    expect read_file("recipes.txt") == "Chop. Stir." and running_order().ends_with("plates!")

    write_file("recipes.txt", "Shopping")
    press(app, " Fry.{ctrl_s}", "Ctrl-O overwrites running-order.txt")
    press(app, ctrl_o, "Ctrl-O overwrites recipes.txt")
    expect read_file("recipes.txt") == "Shopping"
      and running_order() == order_of("Chop. Stir. Fry.")
  })
}

test "Ctrl-O saves the plan as it is then, if I've typed since Ctrl-S" with scenarios {
  scenarios.run(main, autostart: false, () => {
    write_file("running-order.txt", "Running order\nWarm the plates!")
    app = start()
    press(app, "Chop.{ctrl_s}", differs)
    press(app, " Stir.{ctrl_o}", "Saved the running order")
    expect running_order() == order_of("Chop. Stir.") and not screen(app).contains("Ctrl-O")
  })
}
