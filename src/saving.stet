// Saves the page as it's typed and the running order when asked, and tells the cook how it went.
import io
import extra/term_ui as ui
import ./app { App }
import ./storage { OrderFile, PageFile, Refusal }
import ./view { Screen }
import ./wording

const save_interval = 1s

pub data Paths { page: Path, running_order: Path }

// Ctrl-O overwrites the running order if that's offered, or else the page if that's in conflict.
pub type Saver {
  file: PageFile,
  order_file: OrderFile,
  is_in_conflict: Bool = false,
  is_order_offered: Bool = false,
}

// `app` has the page as it was opened.
pub fn Saver.new(take file: PageFile, app: App) -> Saver {
  Saver { file, order_file: OrderFile.new(wording.running_order(app.plan)) }
}

// This runs in every pass of the view.
pub fn Saver.handle_events(edit self, paths: Paths, app: App, edit screen: Screen) {
  // Only Ctrl-O writes over another program's change, and then in just one file.
  claim before PageFile.save(overwrites: overwrites) {
    not overwrites or last ui.is_pressed(:char('o'), :ctrl, _) returned true
  }

  claim before OrderFile.save(overwrites: overwrites) {
    not overwrites or last ui.is_pressed(:char('o'), :ctrl, _) returned true
  }

  claim PageFile.save(overwrites: true) never called
    or OrderFile.save(overwrites: true) never called

  if @file.is_current(app.text) {
    (screen.warning, @is_in_conflict) = (none, false)
  } else if ui.every("save", save_interval) {
    screen.warning = @save_page(paths, app)
  }

  // Any other key hands Ctrl-O to a page that needs it, so that either file can be overwritten
  // alone. The timer doesn't, or the file could change just as the cook pressed Ctrl-O.
  ui.intercept_keys(event => {
    if @is_in_conflict and event is not :key(:char('o'), :ctrl) { @is_order_offered = false }
    false
  })

  if @file_to_overwrite(paths) is not none
      and ui.is_pressed(:char('o'), mods: :ctrl, help: "overwrite") {
    if @is_order_offered {
      screen.notice = @save_running_order(paths, app, overwrites: true)
    } else {
      screen.warning = @write_page(paths, app, overwrites: true)
    }
  }

  if ui.is_pressed(:char('s'), mods: :ctrl, help: "save running order") {
    screen.warning = @save_page(paths, app)
    screen.notice = @save_running_order(paths, app)
  }

  screen.file_to_overwrite = @file_to_overwrite(paths)
}

fn Saver.file_to_overwrite(self, paths: Paths) -> Text? {
  if @is_order_offered { return paths.running_order.display() }
  if @is_in_conflict { paths.page.display() } else { none }
}

// Returns what went wrong, if the page isn't saved. An earlier save isn't enough here, since
// another program may have removed or replaced the file.
pub fn Saver.save_on_leaving(edit self, paths: Paths, app: App) -> Text? {
  claim if result is none { @file.saved == app.text }
  claim if app.is_edited and result is none {
    any PageFile.save(path: path, text: text) returned _ { path == paths.page and text == app.text }
  }

  claim before PageFile.save(overwrites: overwrites) { not overwrites }

  if app.is_edited { @write_page(paths, app) } else { @save_page(paths, app) }
}

fn Saver.save_page(edit self, paths: Paths, app: App) -> Text? {
  if @file.is_current(app.text) { none } else { @write_page(paths, app) }
}

// Returns what went wrong, if the page isn't saved.
fn Saver.write_page(edit self, paths: Paths, app: App, overwrites: Bool = false) -> Text? {
  claim if result is none { @file.saved == app.text }

  @is_in_conflict = false
  @file.save(paths.page, app.text, overwrites) catch e {
    @is_in_conflict = e is Refusal(_)
    return match e {
      Refusal(_) => "The page isn't saved: another program has changed {paths.page.display()}"
      io.Error(reason) => "The page isn't saved: {reason}"
    }
  }

  none
}

fn Saver.save_running_order(
  edit self,
  paths: Paths,
  app: App,
  overwrites: Bool = false,
) -> view.Notice {
  // What's saved is the plan on the screen, and the cook is only told so if it was.
  claim before OrderFile.save(_, path, page_path, text) {
    path == paths.running_order
      and page_path == paths.page
      and text == wording.saved_text(app.plan, wording.clock_width(app.plan))
  }

  claim (result is :done(_)) == OrderFile.save returned _

  @is_order_offered = false
  if app.plan.slots.is_empty() { return :failed("There are no steps to save yet.") }

  name = paths.running_order.display()
  text = wording.running_order(app.plan)
  @order_file.save(paths.running_order, paths.page, text, overwrites) catch e {
    @is_order_offered = e is Refusal(:changed_elsewhere)
    return :failed(match e {
      Refusal(:changed_elsewhere) =>
        "The running order isn't saved: {name} differs, and may have notes."
      Refusal(:not_a_running_order) => "The running order isn't saved: {name} holds something else."
      io.Error(reason) => "The running order isn't saved: {reason}"
    })
  }

  :done("Saved the running order in {name}")
}
