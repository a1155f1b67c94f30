// Inputs, options and settings that are refused before any call is made.
import server/scenarios { CommandResult, Peers, checkpoint, read_file, run_command, write_file }
import ../fake_services { FakeServices }
import ../main
import ./setup {
  ColumnJson, PlanJson, backtest_command, command, delay_7d, has_earlier_files, with_backtest,
  with_sample, write_columns,
}

with scenarios
with Peers = FakeServices.new()

// Expects the arguments to be refused as bad input, before any call or save.
fn expect_refusal(arguments: Str, message: Str) {
  since = checkpoint()
  ran = run_command(arguments)
  expect ran.exit_code == 2 and ran.stdout == "" and ran.stderr.contains(message)
  expect since.outgoing_calls("GET").is_empty() and has_earlier_files()
}

test "a service's address is required" {
  scenarios.run(main.main, autostart: false, () => {
    expect run_command(command)
      == CommandResult { exit_code: 2, stderr: "known-then: DEPOTS_URL isn't set\n" }
  })
}

test "bad input is reported before any call is made" {
  (file, text, message) = each(
    ("examples.csv", "at,depot\nyesterday,north\n", "the examples file: line 2: expected a moment"),
    ("examples.csv", "at\n", "the examples file: there's no heading called depot"),
    ("columns.json", "[1]", "the columns file: "),
  )
  with_sample(() => {
    write_file(file, text)
    since = checkpoint()
    ran = run_command(command)
    expect ran.exit_code == 2 and ran.stderr.contains(message)
    expect since.outgoing_calls("GET").is_empty()
  })
}

test "the table can't overwrite an input" {
  input = each("examples.csv", "columns.json")
  with_sample(() => {
    before = read_file(input)
    ran = run_command("examples.csv columns.json --out ./{input}")
    expect ran.exit_code == 2 and ran.stderr.contains("--out would overwrite it")
    expect read_file(input) == before
  })
}

test "a plan that's bad, or doesn't suit the table, is refused before any call" {
  (file, text, message) = each(
    ("plan.json", PlanJson { as_of: "2027-01-09" }.text(), "plan: as_of can't be before split"),
    ("plan.json", PlanJson { id: "box" }.text(), "there's no heading called box"),
    ("plan.json", PlanJson { name: "delay_7d" }.text(), "heading delay_7d repeats"),
    ("plan.json", Text("[]"), "the backtest's plan: "),
    ("examples.csv", Text("parcel,at,depot,delay_state\n"), "heading delay_state repeats"),
  )
  with_backtest(() => {
    write_file(file, text)
    expect_refusal(backtest_command, message)
  })
}

test "a backtest's plan can't have an ahead" {
  plan = `
    {"name": "delay", "service": "deliveries", "series": "delay_minutes", "key": "depot",
     "id": "parcel", "look_back": "7d", "ahead": "6h", "split": "2027-01-10", "as_of": "2027-01-20"}
    `
  with_backtest(() => {
    write_file("plan.json", plan)
    expect_refusal(backtest_command, "plan: line 2: the name at column 37 isn't allowed here")
  })
}

test "an ahead that isn't a length of time, or is negative, is refused by name before any call" {
  ahead = each(`"-1h"`, `"soon"`, "6")
  with_backtest(() => {
    write_columns([ColumnJson { ..delay_7d, ahead }])
    expect_refusal(command, "ahead")
  })
}

test "--backtest and --outcomes are given together or not at all" {
  option = each("--backtest plan.json", "--outcomes outcomes.csv")
  with_backtest(() => expect_refusal("{command} {option}", "go together"))
}

test "neither of a backtest's outputs can overwrite an input" {
  input = each("examples.csv", "columns.json", "plan.json")
  (option, output) = each(("--out", "table.csv"), ("--outcomes", "outcomes.csv"))
  with_backtest(() => {
    before = read_file(input)
    expect_refusal(backtest_command.replace(output, "./{input}"), "{option} would overwrite it")
    expect read_file(input) == before
  })
}

test "the two outputs can't be one file, whether or not it exists yet" {
  name = each("table.csv", "new.csv")
  outputs = "--out {name} --outcomes {each("", "./")}{name}"
  with_backtest(() => {
    expect_refusal(
      "examples.csv columns.json --backtest plan.json {outputs}",
      "overwrite the table",
    )
    expect read_file("new.csv") is none
  })
}
