import system { FakeDisk, FakeLog }

with Fs, Disk, FileInfo, FileControl = FakeDisk.new(), Log = FakeLog.new()

test "a page that's saved loads again" {
  var file = PageFile.load("page.txt")
  expect file.is_current("")
  file.save("page.txt", "Sauté")
  file.save("page.txt", "Sauté well")
  expect file.is_current("Sauté well") and PageFile.load("page.txt").saved == "Sauté well"
}

test "a byte-order mark isn't part of the page" {
  io.save("page.txt", "\u{feff}Pie")
  var file = PageFile.load("page.txt")
  expect file.saved == "Pie"
  file.save("page.txt", "Pies")
}

test "another program's change is kept, unless the cook says to overwrite it" {
  var file = PageFile.load("page.txt")
  io.save("page.txt", "theirs")
  expect file.save("page.txt", "mine") fails Refusal.changed_elsewhere
  expect io.read_text("page.txt") == "theirs"
  file.save("page.txt", "mine", overwrites: true)
  expect io.read_text("page.txt") == "mine"
}

test "whatever fails, the file holds a whole page, and the next save works" {
  var file = PageFile.load("page.txt")
  file.save("page.txt", "one")
  simulate(() => {
    for text in ["two", "three"] {
      file.save("page.txt", text) catch io.Error(_) {}
    }
  })

  expect io.read_text("page.txt")[..] is "one" | "two" | "three"
  file.save("page.txt", "four")
  expect io.read_text("page.txt") == "four"
}

test "a running order replaces only another running order" {
  var file = OrderFile.new("")
  file.save("plan.txt", "page.txt", "Running order\nold")
  file.save("plan.txt", "page.txt", "Running order\nnew")
  expect io.read_text("plan.txt") == "Running order\nnew"
  overwrites = each(false, true)
  expect file.save("plan.txt", "./plan.txt", "", overwrites) fails Refusal.not_a_running_order

  io.save("cake.txt", "Granny's cake")
  expect file.save("cake.txt", "page.txt", "", overwrites) fails Refusal.not_a_running_order
  expect io.read_text("cake.txt") == "Granny's cake"
}

test "a running order that this run saved earlier, or that's already right, isn't asked about" {
  var file = OrderFile.new("")
  for text in ["one", "two"] { file.save("plan.txt", "page.txt", "Running order\n{text}") }
  io.save("plan.txt", "Running order\n{each("one", "three")}")
  file.save("plan.txt", "page.txt", "Running order\nthree")
  expect io.read_text("plan.txt") == "Running order\nthree"
}

test "whatever fails, the next save of the running order works" {
  var file = OrderFile.new("")
  simulate(() => {
    for text in ["one", "two"] {
      file.save("plan.txt", "page.txt", "Running order\n{text}") catch io.Error(_) {}
    }
  })

  file.save("plan.txt", "page.txt", "Running order\nthree")
  expect io.read_text("plan.txt") == "Running order\nthree"
}

test "a page that begins with a pasted byte-order mark can be saved again" {
  var file = PageFile.load("page.txt")
  file.save("page.txt", "\u{feff}Pie")
  file.save("page.txt", "\u{feff}Pies")
  expect io.read_text("page.txt") == "\u{feff}Pies"
}

table Draft | text: Str {
  empty     | ""
  pie       | "Pie"
  cake      | "Cake"
  marked    | "\u{feff}Tart"
}

type Event = save(Draft) | overwrite(Draft) | write_elsewhere(Draft) | remove_elsewhere | reopen

test "a save is refused just when it would replace what another program wrote" (
  events: List<Event>,
) {
  // `seen` is what the file held when this program last read or wrote it.
  var file = PageFile.load("page.txt"), on_disk: Draft? = none, seen = Draft.empty
  for event in events {
    match event {
      :save(draft) if on_disk is not none and on_disk != seen => {
        expect file.save("page.txt", draft.text) fails Refusal.changed_elsewhere
      }
      :save(draft) | :overwrite(draft) => {
        file.save("page.txt", draft.text, overwrites: event is :overwrite(_))
        expect file.is_current(draft.text)
        (on_disk, seen) = (draft, draft)
      }
      :write_elsewhere(draft) => {
        io.save("page.txt", draft.text)
        on_disk = draft
      }
      :remove_elsewhere => {
        io.remove("page.txt")
        on_disk = none
      }
      :reopen => {
        file = PageFile.load("page.txt")
        seen = on_disk else :empty
      }
    }

    expect io.exists("page.txt") == (on_disk is not none)
    if on_disk is some(draft) { expect io.read_text("page.txt") == draft.text }
  }
}

test "a file that's no longer text isn't saved over" {
  var file = PageFile.load("page.txt")
  io.save("page.txt", [u8(0xff), 0xd8])
  expect file.save("page.txt", "mine") fails Refusal.changed_elsewhere
}
