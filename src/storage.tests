import system { FakeDisk, FakeLog }

with Fs, Disk, FileInfo, FileControl = FakeDisk.new(), Log = FakeLog.new()

test "a page that's saved loads again" {
  var file = PageFile.load("page.txt")
  expect file.is_current("")
  file.save("page.txt", "Sauté")
  file.save("page.txt", "Sauté well")
  expect file.is_current("Sauté well") and PageFile.load("page.txt").saved == "Sauté well"
}

test "a byte-order mark isn't part of the page" {
  io.save("page.txt", "\u{feff}Pie")
  var file = PageFile.load("page.txt")
  expect file.saved == "Pie"
  file.save("page.txt", "Pies")
}

test "another program's change is kept, unless the cook says to overwrite it" {
  var file = PageFile.load("page.txt")
  io.save("page.txt", "theirs")
  expect file.save("page.txt", "mine") fails Refusal.changed_elsewhere
  expect io.read_text("page.txt") == "theirs"
  file.save("page.txt", "mine", overwrites: true)
  expect io.read_text("page.txt") == "mine"
}

test "whatever fails, the file holds a whole page, and the next save works" {
  var file = PageFile.load("page.txt")
  file.save("page.txt", "one")
  simulate(() => {
    for text in ["two", "three"] {
      file.save("page.txt", text) catch io.Error(_) {}
    }
  })

  expect io.read_text("page.txt")[..] is "one" | "two" | "three"
  file.save("page.txt", "four")
  expect io.read_text("page.txt") == "four"
}

test "a running order replaces only another running order" {
  save_running_order("plan.txt", "page.txt", "Running order\nold")
  save_running_order("plan.txt", "page.txt", "Running order\nnew")
  expect io.read_text("plan.txt") == "Running order\nnew"
  expect save_running_order("plan.txt", "./plan.txt", "") fails Refusal.not_a_running_order

  io.save("cake.txt", "Granny's cake")
  expect save_running_order("cake.txt", "page.txt", "") fails Refusal.not_a_running_order
  expect io.read_text("cake.txt") == "Granny's cake"
}

test "a page that begins with a pasted byte-order mark can be saved again" {
  var file = PageFile.load("page.txt")
  file.save("page.txt", "\u{feff}Pie")
  file.save("page.txt", "\u{feff}Pies")
  expect io.read_text("page.txt") == "\u{feff}Pies"
}
