// Saves the page as it's typed and the running order when asked, and tells the cook how it went.
import io
import extra/term_ui as ui
import ./app { App }
import ./storage { PageFile, Refusal }
import ./view { Screen }
import ./wording

const save_interval = 1s

pub data Paths { page: Path, running_order: Path }

pub type Saver { file: PageFile, is_in_conflict: Bool = false }

pub fn Saver.new(take file: PageFile) -> Saver { Saver { file } }

// This runs in every pass of the view.
pub fn Saver.handle_events(edit self, paths: Paths, app: App, edit screen: Screen) {
  // Only Ctrl-O writes over another program's change.
  claim before PageFile.save(overwrites: overwrites) {
    not overwrites or last ui.is_pressed(:char('o'), :ctrl, _) returned true
  }

  if @file.is_current(app.text) {
    (screen.warning, @is_in_conflict) = (none, false)
  } else if ui.every("save", save_interval) {
    screen.warning = @save_page(paths, app)
  }

  if @is_in_conflict and ui.is_pressed(:char('o'), mods: :ctrl, help: "overwrite") {
    screen.warning = @write_page(paths, app, overwrites: true)
  }

  if ui.is_pressed(:char('s'), mods: :ctrl, help: "save running order") {
    screen.warning = @save_page(paths, app)
    screen.notice = save_running_order(paths, app)
  }
}

// Returns what went wrong, if the page isn't saved. An earlier save isn't enough here, since
// another program may have removed or replaced the file.
pub fn Saver.save_on_leaving(edit self, paths: Paths, app: App) -> Text? {
  claim if result is none { @file.saved == app.text }
  claim if app.is_edited and result is none {
    any PageFile.save(path: path, text: text) returned _ { path == paths.page and text == app.text }
  }

  claim before PageFile.save(overwrites: overwrites) { not overwrites }

  if app.is_edited { @write_page(paths, app) } else { @save_page(paths, app) }
}

fn Saver.save_page(edit self, paths: Paths, app: App) -> Text? {
  if @file.is_current(app.text) { none } else { @write_page(paths, app) }
}

// Returns what went wrong, if the page isn't saved.
fn Saver.write_page(edit self, paths: Paths, app: App, overwrites: Bool = false) -> Text? {
  claim if result is none { @file.saved == app.text }

  @is_in_conflict = false
  @file.save(paths.page, app.text, overwrites) catch e {
    @is_in_conflict = e is Refusal(_)
    return match e {
      Refusal(_) => "The page isn't saved: another program has changed {paths.page.display()}"
      io.Error(reason) => "The page isn't saved: {reason}"
    }
  }

  none
}

fn save_running_order(paths: Paths, app: App) -> view.Notice {
  // What's saved is the plan on the screen, and the cook is only told so if it was.
  claim before storage.save_running_order(path, page_path, text) {
    path == paths.running_order
      and page_path == paths.page
      and text == wording.saved_text(app.plan, wording.clock_width(app.plan))
  }

  claim (result is :done(_)) == storage.save_running_order returned _

  if app.plan.slots.is_empty() { return :failed("There are no steps to save yet.") }

  name = paths.running_order.display()
  storage.save_running_order(
    paths.running_order,
    paths.page,
    wording.running_order(app.plan),
  ) catch e {
    return :failed(match e {
      Refusal(_) => "The running order isn't saved: {name} holds something else."
      io.Error(reason) => "The running order isn't saved: {reason}"
    })
  }

  :done("Saved the running order in {name}")
}
