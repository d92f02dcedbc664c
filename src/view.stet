// What the screen shows, and what each key does.
import extra/term_ui as ui
import extra/tui { Style }
import ./app { App }
import ./detail
import ./outlook { Outlook }
import ./run_table

const notice_time = 6s

// This runs again after every key or timer, so it changes the state only inside a handler.
pub fn show(edit state: App, now: Moment, save_list: fn(edit App)) {
  summary(state)
  ui.with_size((_, rows) => {
    run_table.show(edit state, now, height: min(state.runs.size, max(rows / 3, 2)) + 1)
    detail.show(state, most_legend_rows: max(rows / 4, 2))
  })

  if ui.is_pressed(:char('o'), help: "order") { state.next_order() }
  if ui.is_pressed(:char('a'), help: "acknowledge") { state.toggle_acknowledged() }
  if ui.is_pressed(:char('s'), help: "save list") { save_list(edit state) }
  if ui.is_pressed(:char('v'), help: "errors/answer") {
    state.plots_answer = not state.plots_answer
  }

  if ui.is_pressed(:char('z'), help: "zoom") { state.is_zoomed = not state.is_zoomed }
  if ui.is_pressed(:char('q'), help: "quit") { ui.quit() }
  status_line(edit state)
  ui.key_help()
}

fn status_line(edit state: App) {
  if state.notice is some(notice) {
    ui.label(notice.text, style: Style { color: if notice.is_failure { :red } else { :green } })

    // The timer is named after the notice, so that a new notice gets its full time.
    if ui.after(notice.text, notice_time) { state.notice = none }
    return
  }

  names =
    state.runs.filter_map(each_run => if each_run.needs_attention() { each_run.name } else { none })
  alarm = if names.is_empty() { "" } else { "! Hopeless, and not acknowledged: {names.join(", ")}" }
  ui.label(alarm, style: Style { color: :red, bold: true })
}

fn summary(state: App) {
  counts = Outlook.all.filter_map(kind => {
    count = state.runs.count(each_run => each_run.verdict.outlook == kind)
    style = Style { color: run_table.color_of(kind) }
    if count > 0 { tui.Run { text: "{count} {kind.label}  ", style } } else { none }
  })

  ui.row(gap: 1, () => {
    ui.styled_text(counts, wraps: false, width: :fill)
    ui.label(state.order.label, style: Style { dim: true })
  })
}
