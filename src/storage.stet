// Loads and saves the page and the running order, without writing over anything else.
import io
import ./wording

pub type Refusal = changed_elsewhere | not_a_running_order

// `saved` is what the page's file held when it was last read or written. A save that fails may
// still have reached the file, so `attempts` has the texts of those that have failed since.
pub type PageFile { pub readonly saved: Text, attempts: List<Text> = [] }

const byte_order_mark = "\u{feff}"

// A file that's missing is an empty page.
pub fn PageFile.load(path: Path) -> PageFile {
  text = io.read_text(path) catch io.Error { reason: :missing, .. } { "" }
  PageFile { saved: text.trim_prefix(byte_order_mark) }
}

fn PageFile.is_ours(self, contents: [u8]) -> Bool {
  // Its own last save is never taken for another program's.
  claim if contents == @saved { result }

  text = contents.utf8() else return false
  text == @saved
    or text.trim_prefix(byte_order_mark) == @saved
    or @attempts.any(attempt => attempt == text)
}

pub fn PageFile.is_current(self, text: Str) -> Bool { text == @saved and @attempts.is_empty() }

// Fails if another program has changed the file, unless `overwrites` is set.
pub fn PageFile.save(edit self, path: Path, text: Str, overwrites: Bool = false) {
  // A page counts as saved only once it's been written.
  claim if succeeds {
    @saved == text and any io.update(path: to) returned _ { to == path }
  }

  claim if fails { @saved == old @saved }

  io.update(path, had => {
    // It writes the page, and over nothing but what this program loaded or tried to save.
    claim if succeeds { result == text.bytes }
    claim if succeeds and had is some(contents) and not overwrites {
      contents == @saved
        or contents == byte_order_mark + @saved
        or any attempt in @attempts { contents == attempt }
    }

    if had is some(contents) and not overwrites and not @is_ours(contents) {
      fail Refusal.changed_elsewhere
    }

    copy text.bytes
  }) catch io.Error(e) {
    @attempts.push_unique(text)
    fail e
  }

  self = PageFile { saved: text }
}

// `ours` has the running orders that hold nothing of the cook's own: that of the page as it was
// opened, and those that this run has saved. A save that failed may still have reached the file.
pub type OrderFile { ours: List<Text> }

pub fn OrderFile.new(take as_opened: Text) -> OrderFile { OrderFile { ours: [as_opened] } }

// Replaces a running order that's ours, or any running order if `overwrites` is set. It replaces no
// other kind of file, and never the page itself.
pub fn OrderFile.save(edit self, path: Path, page_path: Path, text: Str, overwrites: Bool = false) {
  claim before io.update(path: to) {
    to == path and last io.is_same_file(path, page_path) returned false
  }

  claim if succeeds { io.update returned _ }

  // What it finds in the file never becomes ours.
  claim every order in @ours { order == text or (old @ours).has(order) }

  if io.is_same_file(path, page_path) { fail Refusal.not_a_running_order }

  io.update(path, had => {
    claim if succeeds { result == text.bytes }
    claim if succeeds and had is some(contents) {
      contents.is_empty() or contents.starts_with("Running order\n")
    }

    claim if succeeds and had is some(contents) and not overwrites {
      contents.is_empty() or contents == text or any order in @ours { contents == order }
    }

    if had is some(contents) and not contents.is_empty() {
      if not contents.starts_with("{wording.heading}\n") { fail Refusal.not_a_running_order }
      is_ours = contents == text.bytes or @ours.any(order => contents == order.bytes)
      if not is_ours and not overwrites { fail Refusal.changed_elsewhere }
    }

    copy text.bytes
  }) catch io.Error(e) {
    @ours.push_unique(text)
    fail e
  }

  @ours.push_unique(text)
}
