// A slow, plain statement of what the command should write. It sees the services' whole logs, and
// shares no code with the program. Its world is small, so that ties and corrections are common.
import json

pub type Hour = Int where 0 <= it <= 9
pub type Depot = north | south
pub type FactId = a | b | c
pub type Amount = Int where -9 <= it <= 9

pub data Event {
  is_delivery: Bool,
  depot: Depot,
  id: FactId,
  happened: Hour,
  recorded: Hour,
  amount: Amount?,
}

pub data Question { depot: Depot, at: Hour }
pub data Definition { is_delivery: Bool, summary: Text, max_age: Hour }
pub type Answer = filled(F64) | stale | missing

// `log` is in the order that it was recorded.
pub fn answer(log: [Event], question: Question, column: Definition) -> Answer {
  known = log.filter(
    event => event.is_delivery == column.is_delivery
      and event.depot == question.depot
      and event.recorded <= question.at
  )

  var beliefs = List<Event>()
  for event in known {
    beliefs.retain(earlier => earlier.id != event.id)
    beliefs.push(event)
  }

  amounts = beliefs
    .filter(event => event.happened <= question.at and age(event, question) <= column.max_age)
    .sorted_by(event => event.happened)
    .filter_map(event => event.amount)
  latest = amounts.last() else {
    return if known.any(event => age(event, question) > column.max_age) { :stale } else { :missing }
  }

  :filled(match column.summary {
    "latest" => F64(latest)
    "average" => F64(amounts.sum()) / F64(amounts.size)
    "minimum" => F64(amounts.sorted()[0])
    "maximum" => F64(amounts.sorted()[amounts.size - 1])
    else => panic("the model has no such summary")
  })
}

fn age(event: Event, question: Question) -> Int {
  question.at - min(event.happened, event.recorded)
}

pub fn table_text(log: [Event], questions: [Question], columns: [Definition]) -> Text {
  var text = "at,depot"
  for index in 0..columns.size { text.add(",c{index}") }
  for question in questions {
    text.add("\n{question.line()}")
    for column in columns {
      text.add(if answer(log, question, column) is :filled(value) { ",{value}" } else { "," })
    }
  }

  text + "\n"
}

pub fn counts_text(log: [Event], questions: [Question], columns: [Definition]) -> Text {
  var text = "column,filled,stale,missing\n"
  for index, column in columns {
    answers = questions.map(question => answer(log, question, column))
    stale = answers.count(each => each is :stale)
    missing = answers.count(each => each is :missing)
    text.add("c{index},{answers.size - stale - missing},{stale},{missing}\n")
  }

  text
}

fn Question.line(self) -> Text { "1970-01-01T0{@at}:00:00Z,{@depot}" }

pub fn examples_text(questions: [Question]) -> Text {
  "at,depot\n" + questions.map(question => question.line()).join("\n")
}

pub fn columns_text(columns: [Definition]) -> Text {
  objects = List.filled_by(
    columns.size,
    index => json.object()
      .put("name", "c{index}")
      .put("service", if columns[index].is_delivery { "deliveries" } else { "depots" })
      .put("series", "load")
      .put("key", "depot")
      .put("summary", columns[index].summary)
      .put("max_age", "{columns[index].max_age}h")
      .finish(),
  )
  "[{objects.join(",")}]"
}
