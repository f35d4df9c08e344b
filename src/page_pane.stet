// The pane where the cook types. It colors what was recognized, and marks steps in its margin.
import extra/term_ui as ui
import extra/tui { Editor, Event, Frame, Run, Style, StyledRange }
import ./app { App }
import ./palette
import ./plan { Plan }
import ./sentences { Span }

const margin_width = 3

const placeholder = """
  Type a serving time, then the
  recipes, with a blank line
  before each title:

  Dinner at 7:30

  Fish pie
  Chop for five minutes.
  Bake for an hour at 180.
  """

// `top_row` is how far the page is scrolled.
pub fn show(edit app: App, edit top_row: Size) {
  ui.control("page", width: :fill, height: :fill, has_focus => ui.with_size((columns, height) => {
    width = max(columns - margin_width, 2)
    if ui.is_pressed(:char('z'), mods: :ctrl, help: "undo") {
      _ = app.change((edit editor) => editor.undo())
    }

    if ui.is_pressed(:char('r'), mods: :ctrl) { _ = app.change((edit editor) => editor.redo()) }
    ui.on_event(event => app.change((edit editor) => handle(edit editor, event, width, height)))

    (rows, (column, cursor_row)) = app.editor.rows(width)
    top_row = scrolled(top_row, cursor_row, rows.size, max(height, 1))
    ui.canvas((edit frame) => {
      draw(edit frame, app, rows, top_row)
      if has_focus { frame.cursor = (margin_width + column, cursor_row - top_row) }
    })
  }))
}

// Scrolls as little as keeps the cursor in sight and the pane full.
fn scrolled(top_row: Size, cursor_row: Int, row_count: Size, height: Size) -> Size {
  max(min(min(top_row, cursor_row), row_count - height), max(cursor_row - height + 1, 0))
}

fn handle(edit editor: Editor, event: Event, width: Size, height: Size) -> Bool {
  match event {
    :key(:enter, :plain) => _ = editor.handle_event(:paste("\n"))
    :key(:up, :plain) => _ = editor.move_by_row(false, width)
    :key(:down, :plain) => _ = editor.move_by_row(true, width)
    :key(:page_up, :plain) => for _ in 0..height { _ = editor.move_by_row(false, width) }
    :key(:page_down, :plain) => for _ in 0..height { _ = editor.move_by_row(true, width) }
    :key(:home, :ctrl) => editor.set_cursor(0)
    :key(:end, :ctrl) => editor.set_cursor(editor.text().size)
    else => return editor.handle_event(event)
  }

  true
}

fn draw(edit frame: Frame, app: App, rows: [List<Run>], top_row: Size) {
  if app.text.is_empty() {
    for at, line in placeholder.lines() { frame.put(margin_width, at, line, palette.muted) }
  }

  styles = highlights(app.plan)
  var start = 0
  for at, row in rows.first_items(top_row + frame.rows) {
    // The rows add up to the page, and then a space for the cursor.
    span = Span { start, end: start + row.sum(run => run.text.size) }
    start = span.end
    if at < top_row { continue }

    draw_marks(edit frame, at - top_row, app.plan, span)
    text = row.map(run => run.text).join("")
    frame.put_row(margin_width, at - top_row, tui.styled_runs(text, styles, span.start))
  }
}

// Marks the steps that begin in this row of the page.
fn draw_marks(edit frame: Frame, at: Size, plan: Plan, shown: Span) {
  for index in 0..plan.slots.size {
    step = plan.step(index)
    if not shown.start <= step.span.start < shown.end { continue }
    if plan.forcing_slot() == index { frame.put(0, at, "◆", palette.forcing) }
    if not step.flags().is_empty() { frame.put(1, at, "?", palette.warning) }
  }
}

fn highlights(plan: Plan) -> List<StyledRange> {
  var ranges = List<StyledRange>()
  if plan.page.serving_span is some(span) {
    ranges.push(
      styled(span, if plan.page.serving is none { palette.warning } else { Style { bold: true } })
    )
  }

  for span in plan.page.oven.spans { ranges.push(styled(span, Style { bold: true })) }
  for index, dish in plan.page.dishes {
    if dish.title_span is some(span) { ranges.push(styled(span, palette.dish(index))) }
    for step in dish.steps {
      if not step.flags().is_empty() { ranges.push(styled(step.span, palette.warning)) }
      if step.time_span is some(span) {
        ranges.push(styled(span, Style { ..palette.dish(index), bold: false, underline: true }))
      }
    }
  }

  ranges
}

fn styled(span: Span, style: Style) -> StyledRange {
  StyledRange { start: span.start, end: span.end, style }
}
