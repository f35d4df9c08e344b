// The pane that shows the running order. Its selection and the page's cursor follow each other.
import extra/term_ui as ui
import extra/tui { Run, Style }
import ./app { App }
import ./palette
import ./plan { Plan }
import ./wording

pub fn show(edit app: App, edit selected: Size) {
  if not ui.has_focus("plan") and app.plan.slot_at(app.cursor()) is some(row) { selected = row }

  // The row after the last step is dinner's.
  step_count = app.plan.slots.size
  before = min(selected, step_count)
  width = wording.clock_width(app.plan)
  selected = ui.list("plan", step_count + 1, before, row => show_row(app.plan, row, width))

  if selected != before and selected < step_count {
    app.move_cursor(app.plan.step(selected).span.start)
  }

  if ui.is_pressed(:enter, help: "edit this step") {
    if selected < step_count { app.move_cursor(app.plan.step(selected).span.start) }
    ui.focus("page")
  }
}

fn show_row(plan: Plan, row: Size, clock_width: Size) {
  // A step's row is drawn with its start, and then with the same words and flags that are saved.
  claim if row < plan.slots.size {
    any ui.label(content: time) returned _ { time == wording.time_at(plan, plan.slots[row].start) }
  }

  claim if row < plan.slots.size {
    any ui.styled_text(runs: runs) returned _ {
      runs.flat_map(run => run.text.bytes) == wording.entry(plan, row)
    }
  }

  if wording.day_heading(plan, row) is some(day) { ui.label(day, style: palette.muted) }

  slot = plan.slots.get(row) else {
    ui.label("  {wording.clock(plan, 0).pad_start(clock_width)} Serve.", style: Style {
      bold: true,
    })

    return
  }

  mark = if plan.forcing_slot() == row { "◆" } else if plan.is_on_chain(row) { "•" } else { "" }
  ui.row(gap: 1, () => {
    ui.label(mark, style: palette.forcing, width: :fixed(1))
    ui.label(wording.clock(plan, slot.start), align: :right, width: :fixed(clock_width))
    ui.styled_text(
      [
        Run { text: "{plan.dish(row).name}: ", style: palette.dish(slot.dish) },
        Run { text: "{plan.step(row).text} " },
        Run { text: wording.details(plan, row), style: palette.muted },
        Run { text: wording.warnings(plan, row), style: palette.warning },
      ],
      width: :fill,
    )
  })
}
