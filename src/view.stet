// What the screen shows, and the keys that work everywhere.
import extra/term_ui as ui
import ./app { App }
import ./page_pane
import ./palette
import ./plan { Plan }
import ./plan_pane
import ./wording

pub type Notice = done(Text) | failed(Text)

// What the screen remembers between events, apart from the page. A `warning` stays until it's no
// longer true, and a `notice` until the next key.
pub type Screen {
  pub warning: Text? = none,
  pub notice: Notice? = none,
  pub file_to_overwrite: Text? = none,
  top_row: Size = 0,
  selected_row: Size = 0,
}

pub fn Screen.new() -> Screen { Screen {} }

pub fn show(edit app: App, edit screen: Screen) {
  ui.intercept_keys(_ => {
    screen.notice = none
    false
  })

  ui.row(height: :fill, () => {
    ui.panel("Recipes", width: :weighted(4), () => page_pane.show(edit app, edit screen.top_row))
    ui.panel("Plan", width: :weighted(5), () => plan_pane.show(edit app, edit screen.selected_row))
  })

  margin_notes(app.plan)
  if ui.is_pressed(:tab, help: "other pane") {
    ui.focus(if ui.has_focus("plan") { "page" } else { "plan" })
  }

  if ui.is_pressed(:char('q'), mods: :ctrl, help: "quit") { ui.quit() }
  status(screen)
}

fn status(screen: Screen) {
  if screen.warning is some(message) { ui.text(message, style: palette.failure) }
  match screen.notice {
    some(:done(message)) => ui.text(message, style: palette.success)
    some(:failed(message)) => ui.text(message, style: palette.failure)
    none => ui.key_help()
  }

  if screen.file_to_overwrite is some(name) {
    ui.text("Ctrl-O overwrites {name}", style: palette.warning)
  }
}

// The margin at the foot of the page explains the marks at its side. Its height is fixed, so that
// the page doesn't jump as the cook types.
fn margin_notes(plan: Plan) {
  claim if plan.forcing_slot() is some(index) {
    any ui.text(content: reason) returned _ { reason == wording.reason_to_start(plan, index) }
  }

  ui.column(height: :fixed(3), padding: (1, 0), () => {
    if wording.earliest_start(plan) is some(reason) {
      ui.row(height: :at_most(2), gap: 1, () => {
        ui.label("◆", style: palette.forcing, width: :fixed(1))
        ui.text(reason, width: :fill)
      })
    }

    if problems(plan) is some(message) { ui.label("? {message}", style: palette.warning) }
  })
}

fn problems(plan: Plan) -> Text? {
  if plan.page.serving is none { return wording.no_serving_time }

  var found = List<Text>()
  untimed = plan.flagged_count(:no_time)
  if untimed > 0 {
    found.push("{untimed.with_noun("step", "steps")} with no time (given 1 min).")
  }

  unheated = plan.flagged_count(:no_temperature)
  if unheated > 0 {
    found.push("{unheated.with_noun("step", "steps")} with no oven temperature.")
  }

  if plan.page.dishes.first_where(dish => dish.steps.is_empty()) is some(dish) {
    found.push(wording.no_steps_warning(dish))
  }

  if found.is_empty() { none } else { found.join(" ") }
}
