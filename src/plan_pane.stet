// The pane that shows the running order. Its selection and the page's cursor follow each other.
import extra/term_ui as ui
import extra/tui { Run, Style }
import ./app { App }
import ./listing { Row }
import ./palette
import ./plan { Plan }
import ./wording

pub fn show(edit app: App, edit selected: Size) {
  if not ui.has_focus("plan") and app.plan.row_at(app.cursor()) is some(at) { selected = at }

  // The row after the plan's last is dinner's.
  row_count = app.plan.rows.size
  before = min(selected, row_count)
  width = wording.clock_width(app.plan)
  selected = ui.list("plan", row_count + 1, before, at => show_row(app.plan, at, width))

  if selected != before { move_to_step(edit app, selected) }
  if ui.is_pressed(:enter, help: "edit this step") {
    move_to_step(edit app, selected)
    ui.focus("page")
  }
}

// An oven row leads to the first step that it's for.
fn move_to_step(edit app: App, at: Size) {
  if app.plan.rows.get(at)?.slot is some(index) { app.move_cursor(app.plan.step(index).span.start) }
}

fn show_row(plan: Plan, at: Size, clock_width: Size) {
  // A row is drawn with its start, and then with the same words and flags that are saved.
  claim if at < plan.rows.size {
    any ui.label(content: time) returned _ { time == wording.time_at(plan, plan.rows[at].start) }
  }

  claim if at < plan.rows.size {
    any ui.styled_text(runs: runs) returned _ {
      runs.flat_map(run => run.text.bytes) == wording.entry(plan, plan.rows[at])
    }
  }

  if wording.day_heading(plan, at) is some(day) { ui.label(day, style: palette.muted) }

  row = plan.rows.get(at) else {
    ui.label("  {wording.clock(plan, 0).pad_start(clock_width)} Serve.", style: Style {
      bold: true,
    })

    return
  }

  ui.row(gap: 1, () => {
    ui.label(mark(plan, row), style: palette.forcing, width: :fixed(1))
    ui.label(wording.clock(plan, row.start), align: :right, width: :fixed(clock_width))
    ui.styled_text(runs_for(plan, row), width: :fill)
  })
}

fn mark(plan: Plan, row: Row) -> Str {
  if row.oven is not none or not plan.is_on_chain(row.slot) { return "" }
  if plan.forcing_slot() == row.slot { "◆" } else { "•" }
}

fn runs_for(plan: Plan, row: Row) -> List<Run> {
  claim result.flat_map(run => run.text.bytes) == wording.entry(plan, row)

  if row.oven is some(task) {
    return [
      Run { text: "{wording.instruction(plan, task)} " },
      Run { text: wording.readiness(plan, task), style: palette.muted },
    ]
  }

  [
    Run { text: "{plan.dish(row.slot).name}: ", style: palette.dish(plan.slots[row.slot].dish) },
    Run { text: "{plan.step(row.slot).text} " },
    Run { text: wording.details(plan, row.slot), style: palette.muted },
    Run { text: wording.warnings(plan.step(row.slot)), style: palette.warning },
  ]
}
