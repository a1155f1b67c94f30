// The dated examples, and reading them from CSV.
import csv
import time
import ./backtests { Backtest }
import ./columns { Column }
import ./stamps { Stamp }

const moment_heading = "at"

pub data Example {
  at: Moment,
  fields: List<Text>,        // the example's whole line, which its row repeats
  keys: List<Text>,          // what each column looks up, in the columns' order
  subject: Subject? = none,  // none unless there's a backtest
}

// Names the fact whose outcome an example is meant to predict.
pub data Subject { key: Text, id: Text }

pub data Sheet { headings: List<Text>, examples: List<Example> }

pub type Problem =
  | no_heading(Text)
  | name_taken(Text)
  | outcome_name_taken(Text)
  | bad_moment(line: Int)

pub Problem is Shown {
  fn text(self) -> LogLine {
    match self {
      :no_heading(heading) => "there's no heading called {heading}"
      :name_taken(name) => "the table would have two columns called {name}"
      :outcome_name_taken(name) => "the backtest's heading {name} repeats one of the table's"
      :bad_moment(line) =>
        "line {line}: expected a moment such as 2027-01-04T09:30:00Z or 2027-01-04"
    }
  }
}

// Whether an example's moment and keys are the fields under their own headings.
spec fn matches_headings(example: Example, headings: [Text], wanted: [Column]) -> Bool {
  (any i, field in example.fields {
    headings.get(i) == moment_heading and parse_moment(field) == example.at
  })
    and example.keys.size == wanted.size
    and every j, column in wanted {
      any i, field in example.fields { headings.get(i) == column.key and field == example.keys[j] }
    }
}

// Whether an example's subject is the fields under the headings that the backtest names.
spec fn has_its_subject(example: Example, headings: [Text], backtest: Backtest) -> Bool {
  subject = example.subject else return false
  (any i, field in example.fields { headings.get(i) == backtest.key and field == subject.key })
    and any i, field in example.fields { headings.get(i) == backtest.id and field == subject.id }
}

spec fn row_count(text: [u8]) -> Int { csv.table_of(text, ',').size }

pub fn parse(text: Str, wanted: [Column], backtest: Backtest? = none) -> Sheet {
  // There's one example for each row of the file after its headings.
  claim if succeeds {
    result.examples.size + 1 == row_count(csv.without_bom(text, true))
  }

  claim if succeeds {
    every example in result.examples { matches_headings(example, result.headings, wanted) }
  }

  claim if succeeds and backtest is some(asked) {
    every example in result.examples { has_its_subject(example, result.headings, asked) }
  }

  var reader = csv.named_reader(text, ',')
  headings = reader.names
  check_names(headings, wanted, backtest)
  moment_position = position_of(moment_heading, headings)
  key_positions = wanted.map(column => position_of(column.key, headings))
  subject_positions =
    backtest.map(asked => (position_of(asked.key, headings), position_of(asked.id, headings)))

  var examples = List<Example>()
  while reader.next() {
    invariant examples.size + 1 + row_count(reader.remaining())
      == row_count(csv.without_bom(text, true))

    fields = reader.row
    at = parse_moment(fields[moment_position]) else fail Problem.bad_moment(reader.line)
    keys = key_positions.map(position => fields[position])
    subject = subject_positions.map(((key, id)) => Subject { key: fields[key], id: fields[id] })
    examples.push(Example { at, fields, keys, subject })
  }

  Sheet { headings, examples }
}

fn check_names(headings: [Text], wanted: [Column], backtest: Backtest?) {
  var names = Set.of(headings)
  for column in wanted {
    if names.has(column.name) { fail Problem.name_taken(column.name) }
    names.add(column.name)
  }

  for name in backtest?.headings() else [] {
    if names.has(name) { fail Problem.outcome_name_taken(name) }
  }
}

fn position_of(heading: Str, headings: [Text]) -> Int {
  headings.find_where(each => each == heading) else fail Problem.no_heading(heading)
}

// A bare date means its start in UTC, so that nothing learned later that day gets in.
pub fn parse_moment(text: Str) -> Moment? {
  if Stamp.of(text) is some(stamp) { return stamps.rounded_down(stamp) }
  time.Date.parse(text)?.start_of_day()
}
