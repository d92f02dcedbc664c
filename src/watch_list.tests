import settings
import system { FakeDisk, FakeEnv, FakeLog }
import ./samples

with Fs, Disk = FakeDisk.new(), Env = FakeEnv.new(), Log = FakeLog.new()

const bracket = `[{"name": "bracket", "log": "a.log", "limits": {"force": 1e-6, "moment": 1e-4},`
  + ` "answer": "stress", "within": 0.5, "steady_passes": 3, "ignore": ["cpu"]}]`

fn read(text: Str) -> WatchList {
  Fs.files["night.json"] = copy text.bytes
  settings.load(() => settings.read_json<WatchList>("night.json"))
}

fn refusal(text: Str) -> Text {
  _ = read(text) catch e { return "{e}" }
  ""
}

test "an entry gives a run its name and its criteria" {
  made = read(bracket)[0].new_run()
  expect made.name == "bracket" and made.log_name == "a.log" and made.criteria == samples.bracket()
}

test "a run is named after its log and needs ten steady passes, unless the list says otherwise" {
  entries = read(`[{"log": "b.log", "limits": {"p": 1}, "answer": "drag", "within_percent": 2}]`)
  made = entries[0].new_run()
  expect made.name == "b.log" and made.criteria.steady_passes == 10
  expect made.criteria.tolerance == :percent(2.0)
}

test "a mistake in the list is refused, with its reason" {
  (right, wrong, reason) = each(
    ("1e-6", "0", "must be above 0"),
    ("0.5", "-1", "must be above 0"),
    (": 3", ": 1", "at least 2"),
    (`"force": 1e-6, "moment": 1e-4`, "", "at least one error measure"),
    (`"within": 0.5,`, "", "either within or"),
    (`"within": 0.5,`, `"within": 0.5, "within_percent": 1,`, "either within or"),
    ("cpu", "force", "more than one"),
    ("cpu", "stress", "more than one"),
    ("stress", "moment", "more than one"),
    ("stress", "peak stress", "can't be empty, or have a space"),
    ("moment", "a=b", "can't be empty, or have a space"),
    ("moment", "force", "appears twice"),
    ("steady_passes", "steady", "steady"),
  )
  expect refusal(bracket.replace(right, wrong)).contains(reason)
}

test "an empty list is refused" { expect refusal("[]").contains("at least one run") }

test "an entry can say that its errors are logarithms" {
  made = read(bracket.replace(`"within"`, `"log10": true, "within"`))[0].new_run()
  expect made.criteria == Criteria { ..samples.bracket(), is_log10: true }
}

const duct =
  `[{"log": "duct.log", "pass_column": "iter", "limits": {"continuity": 1e-6, "x-velocity": 1e-6},`
    + ` "answer": "Drag (N)", "within": 0.01, "ignore": ["time/iter"]}]`

test "an entry with a pass column may have brackets and inner spaces in any of its names" {
  expect read(duct)[0].new_run().criteria == samples.duct()
  name = each(`"iter"`, `"continuity"`, `"time/iter"`)
  expect read(duct.replace(name, `"a [b] (c)"`))[0].new_run().criteria.names().has("a [b] (c)")
}

test "a mistake in a table's entry is refused, with its reason" {
  (right, wrong, reason) = each(
    (`"iter"`, `""`, "can't be empty"),
    (`"iter"`, `"continuity"`, "pass_column that's also in"),
    (`"iter"`, `"Drag (N)"`, "pass_column that's also in"),
    (`"iter"`, `"time/iter"`, "pass_column that's also in"),
    (`"iter"`, `" iter"`, "a space at either end"),
    ("(N)", "", "a space at either end"),
    ("(N)", "(N, kN)", "any of = , ; : |"),
    ("continuity", "|r|", "any of = , ; : |"),
    (`"pass_column": "iter",`, "", "has no pass_column"),
  )
  expect refusal(duct.replace(right, wrong)).contains(reason)
}

test "without a pass column, no name may have a bracket or a space" {
  mistake = bracket.replace(each("force", "stress", "cpu"), each("a b", "a[0]", "(a)"))
  expect refusal(mistake).contains("has no pass_column")
}
