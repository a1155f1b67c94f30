// A slow, plain statement of what the command should write. It sees the services' whole logs, and
// shares no code with the program. Its world is small, so that ties and corrections are common.
import json

pub type Hour = Int where 0 <= it <= 9
pub type Series = load | queue
pub type FactId = a | b | c
pub type Amount = Int where -9 <= it <= 9
pub type Heading = depot | destination

pub table Depot | key: Str {
  north         | "north"
  south         | "sud & é+"
  unnamed       | ""
}

pub table Nudge     | nanos: Int {
  on_the_hour       | 0
  nanosecond_early  | -1
  nanosecond_late   | 1
  microsecond_early | -1000
  microsecond_late  | 1000
}

pub table Zone | minutes: Int | suffix: Str {
  utc          | 0            | "Z"
  east         | 330          | "+05:30"
  west         | -840         | "-14:00"
}

// A time on or very near an hour, counted from noon UTC on 1970-01-02, and how it's written.
pub data Time { hour: Hour, nudge: Nudge = :on_the_hour, zone: Zone = :utc }

const nanos_per_second = 1_000_000_000

fn Time.nanos(self) -> Int { (36 + @hour) * 3600 * nanos_per_second + @nudge.nanos }

// These are in microseconds.
fn Time.rounded_down(self) -> Int { @nanos() / 1000 }
fn Time.rounded_up(self) -> Int { (@nanos() + 999) / 1000 }

pub fn Time.written(self) -> Text {
  seconds = @nanos() / nanos_per_second + @zone.minutes * 60
  clock = [seconds / 3600 % 24, seconds / 60 % 60, seconds % 60].map(part => part.zero_pad(2))
  fraction = if @nudge is :on_the_hour {
    ""
  } else {
    ".{(@nanos() % nanos_per_second).zero_pad(9)}"
  }

  "1970-01-0{1 + seconds / 86_400}T{clock.join(":")}{fraction}{@zone.suffix}"
}

pub data Event {
  is_delivery: Bool,
  series: Series,
  depot: Depot,
  id: FactId,
  happened: Time,
  recorded: Time,
  amount: Amount?,
}

pub fn in_log_order(events: [Event]) -> List<Event> {
  events.sorted_by(event => event.recorded.nanos())
}

pub data Question { depot: Depot, destination: Depot, at: Time, parcel: FactId? = none }

pub data Definition {
  is_delivery: Bool,
  series: Series,
  heading: Heading,
  summary: Text,
  max_age: Hour,
  ahead: Hour? = none,
}

pub type Answer = filled(F64) | stale | missing

// `log` is in the order that it was recorded.
pub fn answer(log: [Event], question: Question, column: Definition) -> Answer {
  depot = question.under(column.heading)
  if depot is :unnamed { return :missing }
  now = question.at.rounded_down()
  target = now + (column.ahead else 0) * 3_600_000_000
  known = log.filter(
    event => event.is_delivery == column.is_delivery
      and event.series == column.series
      and event.depot == depot
      and event.recorded.rounded_up() <= now
  )

  var beliefs = List<Event>()
  for event in known {
    beliefs.retain(earlier => earlier.id != event.id)
    beliefs.push(event)
  }

  amounts = beliefs
    .filter(
      event => event.happened.rounded_down() <= target and not is_too_old(event, target, column)
    )
    .sorted_by(event => event.happened.rounded_down())
    .filter_map(event => event.amount)
  latest = amounts.last() else {
    return if known.any(event => is_too_old(event, target, column)) { :stale } else { :missing }
  }

  :filled(match column.summary {
    "latest" => F64(latest)
    "average" => F64(amounts.sum()) / F64(amounts.size)
    "minimum" => F64(amounts.sorted()[0])
    "maximum" => F64(amounts.sorted()[amounts.size - 1])
    else => panic("the model has no such summary")
  })
}

fn is_too_old(event: Event, target: Int, column: Definition) -> Bool {
  target - min(event.happened.rounded_down(), event.recorded.rounded_up())
    > column.max_age * 3_600_000_000
}

const headings = "destination,at,depot,parcel"

pub fn table_text(log: [Event], questions: [Question], columns: [Definition]) -> Text {
  var text = Text(headings)
  for index in 0..columns.size { text.add(",c{index}") }
  for question in questions {
    text.add("\n{question.line()}")
    for column in columns {
      text.add(if answer(log, question, column) is :filled(value) { ",{value}" } else { "," })
    }
  }

  text + "\n"
}

pub fn counts_text(log: [Event], questions: [Question], columns: [Definition]) -> Text {
  var text = "column,filled,stale,missing\n"
  for index, column in columns {
    answers = questions.map(question => answer(log, question, column))
    stale = answers.count(each => each is :stale)
    missing = answers.count(each => each is :missing)
    text.add("c{index},{answers.size - stale - missing},{stale},{missing}\n")
  }

  text
}

fn Question.line(self) -> Text {
  "{@destination.key},{@at.written()},{@depot.key},{@parcel?.name else ""}"
}

fn Question.under(self, heading: Heading) -> Depot {
  match heading {
    :depot => @depot
    :destination => @destination
  }
}

pub fn examples_text(questions: [Question]) -> Text {
  "{headings}\n" + questions.map(question => question.line()).join("\n")
}

pub fn columns_text(columns: [Definition]) -> Text {
  objects = List.filled_by(
    columns.size,
    index => json.object()
      .put("name", "c{index}")
      .put("service", if columns[index].is_delivery { "deliveries" } else { "depots" })
      .put("series", columns[index].series.name)
      .put("key", columns[index].heading.name)
      .put("summary", columns[index].summary)
      .put("max_age", "{columns[index].max_age}h")
      .put("ahead", columns[index].ahead.map(hours => "{hours}h"))
      .finish(),
  )
  "[{objects.join(",")}]"
}

// A backtest's plan. The earlier of its two times is `split`, and the later is `as_of`.
pub data Trial {
  is_delivery: Bool,
  series: Series,
  heading: Heading,
  look_back: Hour,
  times: [Time; 2],
}

fn Trial.split(self) -> Time { @times.sorted_by(each => each.nanos())[0] }
fn Trial.as_of(self) -> Time { @times.sorted_by(each => each.nanos())[1] }

data Verdict { set: Text, state: Text, amount: Amount? = none }

fn verdict(log: [Event], question: Question, plan: Trial) -> Verdict {
  now = question.at.rounded_down()
  is_training = now < plan.split().rounded_down()
  set = if is_training { "train" } else { "test" }
  cutoff = (if is_training { plan.split() } else { plan.as_of() }).rounded_down()
  depot = question.under(plan.heading)
  if depot is :unnamed or question.parcel is none { return Verdict { set, state: "missing" } }

  var was_delivered = false, state = "pending", amount: Amount? = none
  for event in log {
    if event.is_delivery != plan.is_delivery or event.series != plan.series { continue }
    if event.depot != depot or event.id != question.parcel { continue }
    arrived = event.recorded.rounded_up()
    happened = event.happened.rounded_down()
    if arrived < now - plan.look_back * 3_600_000_000 or arrived > cutoff { continue }
    if arrived <= now { was_delivered = event.amount is not none and happened <= now }
    state = if event.amount is none {
      "withdrawn"
    } else if happened > cutoff {
      "pending"
    } else {
      "known"
    }

    amount = if state == "known" { event.amount } else { none }
  }

  if was_delivered { Verdict { set, state: "early" } } else { Verdict { set, state, amount } }
}

pub fn outcomes_text(log: [Event], questions: [Question], plan: Trial) -> Text {
  var text = "{headings},y_set,y_state,y\n"
  for question in questions {
    Verdict { set, state, amount } = verdict(log, question, plan)
    text.add("{question.line()},{set},{state},{amount.map(each => "{each}") else ""}\n")
  }

  text
}

pub fn outcome_counts_text(log: [Event], questions: [Question], plan: Trial) -> Text {
  verdicts = questions.map(question => verdict(log, question, plan))
  var text = "set,known,pending,withdrawn,early,missing\n"
  for set in ["train", "test"] {
    text.add(set)
    for state in ["known", "pending", "withdrawn", "early", "missing"] {
      text.add(",{verdicts.count(each => each.set == set and each.state == state)}")
    }

    text.add("\n")
  }

  text
}

pub fn plan_text(plan: Trial) -> Text {
  json.object()
    .put("name", "y")
    .put("service", if plan.is_delivery { "deliveries" } else { "depots" })
    .put("series", plan.series.name)
    .put("key", plan.heading.name)
    .put("id", "parcel")
    .put("look_back", "{plan.look_back}h")
    .put("split", plan.split().written())
    .put("as_of", plan.as_of().written())
    .finish()
}
