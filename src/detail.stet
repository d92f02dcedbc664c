// The selected run: its plot, and a line on each error measure and on the answer.
import extra/term_ui as ui
import extra/tui { Color, Style }
import ./app { App }
import ./gauge { Gauge }
import ./kept { Current }
import ./numbers
import ./pass { Pass }
import ./plot { Curve }
import ./run { Run }
import ./series
import ./settling

const measure_colors: [Color; 6] = [:cyan, :yellow, :magenta, :green, :red, :numbered(12)]
const zoomed_passes = 100

fn color_of(measure: Size) -> Color { measure_colors[measure % measure_colors.size] }

pub fn show(state: App, most_legend_rows: Size) {
  shown = state.runs[state.selected]
  subject = if state.plots_answer { shown.criteria.answer } else { "errors" }
  zoom = if state.is_zoomed { ", last {zoomed_passes} passes" } else { "" }
  ui.panel("{shown.name}: {subject}{zoom}", height: :fill, () => {
    if why_blank(shown) is some(reason) { return ui.text(reason) }

    ui.canvas((edit frame) => draw(edit frame, shown, state))
    if shown.history.passes.last() is some(latest) and warning(latest) is some(text) {
      ui.label(text, style: Style { color: :magenta, bold: true })
    }

    legend(shown, most_legend_rows)
  })
}

fn warning(latest: Pass) -> Text? {
  if latest.misfit is some(misfit) {
    return "The latest row has {misfit.cells} cells and the heading {misfit.columns}, so it has no readings."
  }

  "{try latest.unlisted} has no limit. Give it one in the watch list, or ignore it there."
}

fn why_blank(shown: Run) -> Text? {
  if shown.problem is some(problem) { return "Can't read {problem}" }
  if shown.verdict.outlook is :reading { return "Reading {shown.log_name}" }
  if not shown.history.passes.is_empty() { return none }

  if shown.heading is not none { return "Waiting for a row in {shown.log_name}" }
  if shown.criteria.pass_column is some(pass_column) {
    watched = shown.criteria.measures.map(measure => measure.name) + [shown.criteria.answer]
    return "Waiting for a heading in {shown.log_name} with {pass_column} and any of:\n"
      + watched.join(", ")
  }

  "Waiting for a line in {shown.log_name} such as: pass 1"
    + shown.criteria.measures.map(measure => " {measure.name}=0.1").join("")
    + " {shown.criteria.answer}=42"
}

fn draw(edit frame: tui.Frame, shown: Run, state: App) {
  count = if state.is_zoomed { zoomed_passes } else { shown.history.passes.size }
  passes = shown.history.passes.last_items(count)
  if state.plots_answer {
    return plot.draw(edit frame, [answer_curve(shown, passes)], :linear)
  }

  curves = List.filled_by(shown.criteria.measures.size, measure => Curve {
    points: series.in_decades(series.of(passes, :error(measure))),
    guides: [shown.criteria.measures[measure].limit.log10()],
    color: color_of(measure),
  })

  plot.draw(edit frame, curves, :decades)
}

// The guides are the band that the answer has to stay in.
fn answer_curve(shown: Run, passes: [Pass]) -> Curve {
  points = series.of(passes, :answer)
  latest = points.last() else return Curve { points, guides: [], color: :usual }
  allowed = settling.allowed_movement(shown.criteria.tolerance, latest.value)
  guides = [latest.value - allowed, latest.value + allowed].filter(edge => edge.is_finite())
  Curve { points, guides, color: :usual }
}

type LegendRow { color: Color, name: Text, value: Text, origin: Text, goal: Text, gauge: Gauge }

fn legend(shown: Run, most_rows: Size) {
  require most_rows >= 2

  var rows: List<LegendRow> = [answer_row(shown)]
  for index, measure in shown.criteria.measures {
    latest = kept.current(shown.history.passes, :error(index))
    rows.push(LegendRow {
      color: color_of(index),
      name: measure.name,
      value: latest.map(error => numbers.scientific(error.value.abs(), 2)) else "-",
      origin: origin_of(latest),
      goal: "limit {numbers.rounded(measure.limit, 3)}",
      gauge: shown.verdict.errors[index],
    })
  }

  hidden = if rows.size > most_rows { rows.size - (most_rows - 1) } else { 0 }
  if hidden > 0 {
    rows.sort_by(row => urgency(row.gauge.progress))
    rows.truncate(rows.size - hidden)
  }

  ui.row(gap: 2, () => {
    ui.column(() => for row in rows { ui.label(row.name, style: Style { color: row.color }) })
    ui.column(() => for row in rows { ui.label(row.value, align: :right) })
    if rows.any(row => not row.origin.is_empty()) {
      ui.column(() => for row in rows { ui.label(row.origin) })
    }

    ui.column(() => for row in rows { ui.label(row.goal, style: Style { dim: true }) })
    ui.column(width: :fill, () => for row in rows { ui.label(describe(row.gauge)) })
  })

  if hidden > 0 {
    ui.label("and {hidden} more, none worse", style: Style { dim: true })
  }
}

// When there's no room for every line, those that hold the run back come first.
table urgency(progress: gauge.Progress) -> Int {
  :blown_up or :rising    => 0
  :flat                   => 1
  :missing or :slipping   => 2
  :falling(_) or :too_few => 3
  :met                    => 4
}

fn origin_of(latest: Current?) -> Text {
  if latest is some(found) and found.age > 0 { "from pass {found.pass}" } else { "" }
}

fn answer_row(shown: Run) -> LegendRow {
  criteria = shown.criteria
  latest = kept.current(shown.history.passes, :answer)
  recent = kept.last_readings(shown.history.passes, :answer, criteria.steady_passes)
    .filter_map(answer => answer.value())
    .filter(answer => answer.is_finite())
  goal = if recent.last() is some(present)
      and recent.map(answer => (answer - present).abs()).max() is some(moved) {
    allowed = settling.allowed_movement(criteria.tolerance, present)
    "moved {numbers.rounded(moved, 2)}, may {numbers.rounded(allowed, 2)}"
  } else {
    ""
  }

  LegendRow {
    color: :usual,
    name: criteria.answer,
    value: latest.map(answer => numbers.rounded(answer.value, 6)) else "-",
    origin: origin_of(latest),
    goal,
    gauge: shown.verdict.answer,
  }
}

// A part's own count of passes is never shown, since it would pass for a finishing estimate in a
// run that's stalled for another reason.
fn describe(part: Gauge) -> Text {
  progress = match part.progress {
    :met => "met"
    :slipping => "met, but climbing"
    :falling(_) => "improving"
    :flat => "no progress"
    :rising => "worsening"
    :blown_up => "blown up"
    :too_few => "too few passes"
    :missing => "missing from a pass"
  }

  period = part.period else return progress
  "{progress}, swings every {period.round()} passes"
}
