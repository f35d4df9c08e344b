// The page that's being edited, and its plan. This module knows nothing about the screen.
import extra/tui { Editor }
import ./page
import ./plan { Plan }

// The editor changes only through this module, so that the plan keeps up with it. `is_edited`
// stays true once the text has changed, even if that's undone.
pub type App {
  pub readonly editor: Editor,
  pub readonly text: Text,
  pub readonly plan: Plan,
  pub readonly is_edited: Bool = false,
}
  // The plan is never stale: it's made from the text that's in the editor now.
  claim @plan.page == page.read(@text)
  claim @text == @editor.text()

pub fn App.new(text: Str) -> App {
  var editor = Editor.with_text(text, [])
  editor.set_cursor(0)
  App { editor, text, plan: Plan.new(page.read(text)) }
}

// Runs an edit, and returns what it returns.
pub fn App.change(edit self, action: fn(edit Editor) -> Bool) -> Bool {
  claim @is_edited == (old @is_edited or @text != old @text)

  is_handled = action(edit @editor)
  text = @editor.text()
  if text != @text {
    @plan = Plan.new(page.read(text))
    @text = text
    @is_edited = true
  }

  is_handled
}

pub fn App.cursor(self) -> Size { @editor.before_cursor.size }

pub fn App.move_cursor(edit self, offset: Size) { @editor.set_cursor(offset) }
