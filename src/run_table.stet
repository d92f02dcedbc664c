// The table that has a row for each run.
import extra/term_ui as ui
import extra/tui { Color, Style }
import ./app { App }
import ./kept
import ./numbers
import ./outlook { Outlook }
import ./run { Run }

const columns = [
  ui.TableColumn { title: "Run" },
  ui.TableColumn { title: "  Outlook", width: :fixed(13) },
  ui.TableColumn { title: "Try", width: :fit, align: :right },
  ui.TableColumn { title: "Pass", width: :fit, align: :right },
  ui.TableColumn { title: "To go", width: :fit, align: :right },
  ui.TableColumn { title: "Worst error", width: :at_most(22), align: :right },
  ui.TableColumn { title: "Quiet", width: :fit, align: :right },
]

pub table color_of(outlook: Outlook) -> Color {
  :settled                 => :green
  :converging              => :cyan
  :too_early or :reading   => :usual
  :incomplete or :no_log   => :magenta
  :oscillating or :stalled => :yellow
  :diverging               => :red
}

pub fn show(edit state: App, now: Moment, height: Size) {
  rows = state.rows()
  selected_row = ui.table_list(
    "runs",
    columns,
    rows.size,
    rows.find(state.selected) else panic("every run has a row"),
    height: :fixed(height),
    (row, column) => {
      shown = state.runs[rows[row]]
      style = Style {
        color: if column == 1 { color_of(shown.verdict.outlook) } else { :usual },
        bold: shown.needs_attention(),
        dim: shown.is_acknowledged,
      }

      ui.label(cell(shown, column, now), style: style, align: columns[column].align)
    },
  )
  state.selected = rows[selected_row]
}

fn cell(shown: Run, column: Size, now: Moment) -> Text {
  match column {
    0 => shown.name
    1 => "{mark(shown)} {shown.verdict.outlook.label}"
    2 => "{shown.history.attempt}"
    3 => if shown.history.passes.last() is some(pass) { "{pass.number}" } else { "-" }
    4 => if shown.verdict.passes_left is some(left) { "~{left}" } else { "-" }
    5 => worst_error(shown) else "-"
    else => if shown.last_write is some(written) { numbers.age(now - written) } else { "-" }
  }
}

fn mark(shown: Run) -> Str {
  if shown.needs_attention() { "!" } else if shown.is_acknowledged { "✓" } else { " " }
}

// Names the error that's the most times its limit.
fn worst_error(shown: Run) -> Text? {
  var worst: Text? = none, worst_ratio = -1.0
  for index, measure in shown.criteria.measures {
    error = kept.current(shown.history.passes, :error(index))?.value else continue
    ratio = if error.is_nan() { F64.infinity() } else { error.abs() / measure.limit }
    if ratio > worst_ratio {
      (worst, worst_ratio) = ("{measure.name} {numbers.scientific(error.abs())}", ratio)
    }
  }

  worst
}
