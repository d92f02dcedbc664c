// What the screen shows, and what each key does.
import extra/term_ui as ui
import extra/tui { Style }
import ./app { App }
import ./detail
import ./outlook { Outlook }
import ./run_table

// This runs again after every key or timer, so it changes the state only inside a handler.
pub fn show(edit state: App, now: Moment) {
  summary(state)
  ui.with_size((_, rows) => {
    third = max(rows / 3, 2)
    run_table.show(edit state, now, height: min(state.runs.size, third) + 1)
    detail.show(state, most_legend_rows: third)
  })

  if ui.is_pressed(:char('v'), help: "errors/answer") {
    state.plots_answer = not state.plots_answer
  }

  if ui.is_pressed(:char('z'), help: "zoom") { state.is_zoomed = not state.is_zoomed }
  if ui.is_pressed(:char('q'), help: "quit") { ui.quit() }
  ui.key_help()
}

fn summary(state: App) {
  var parts: List<tui.Run> = [tui.Run { text: "Convergence watch", style: Style { bold: true } }]
  for kind in Outlook.all {
    count = state.runs.count(each_run => each_run.verdict.outlook == kind)
    style = Style { color: run_table.color_of(kind) }
    if count > 0 {
      parts.push(tui.Run { text: "  {count} {kind.label}", style })
    }
  }

  ui.styled_text(parts, wraps: false)
}
