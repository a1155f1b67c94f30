// Compares the whole command with the plain model in src/model.tests.
import server/scenarios { CommandResult, Peers, read_file, run_command, write_file }
import ../fake_services { Entry, FakeServices, Logged }
import ../model { Definition, Event, FactId, Heading, Hour, Nudge, Question, Series, Time, Trial }
import ./setup { backtest_command, command, with_services }

with scenarios
with Peers = FakeServices.new()

const north_load = Definition {
  is_delivery: false,
  series: :load,
  heading: :depot,
  summary: "latest",
  max_age: 1,
}

// Gives these events to the services, and returns them in the order that they were recorded.
fn serve(events: [Event]) -> List<Event> {
  log = model.in_log_order(events)
  for event in log {
    Peers.append(Logged {
      service: if event.is_delivery { :deliveries } else { :depots },
      series: event.series.name,
      key: event.depot.key,
      entry: Entry {
        id: event.id.name,
        happened_at: event.happened.written(),
        recorded_at: event.recorded.written(),
        value: event.amount.map(amount => F64(amount)),
      },
    })
  }

  log
}

// Runs the command on all of the questions, and then on the last one alone.
fn compare_with_model(events: [Event], questions: [Question], wanted: [Definition]) {
  log = serve(events)
  with_services(() => {
    write_file("columns.json", model.columns_text(wanted))
    for asked in [questions, questions.last_items(1)] {
      write_file("examples.csv", model.examples_text(asked))
      expect run_command(command)
        == CommandResult { exit_code: 0, stdout: model.counts_text(log, asked, wanted) }
      expect read_file("table.csv") == model.table_text(log, asked, wanted)
    }
  })
}

// Runs a backtest of all the questions and columns, and then of the last question alone with none.
fn compare_backtest(events: [Event], questions: [Question], wanted: [Definition], asked: Trial) {
  log = serve(events)
  with_services(() => {
    write_file("plan.json", model.plan_text(asked))
    for (given, named) in [(questions, wanted), (questions.last_items(1), wanted[..0])] {
      write_file("columns.json", model.columns_text(named))
      write_file("examples.csv", model.examples_text(given))
      stdout =
        "{model.counts_text(log, given, named)}\n{model.outcome_counts_text(log, given, asked)}"
      expect run_command(backtest_command) == CommandResult { stdout }
      expect read_file("table.csv") == model.table_text(log, given, named)
      expect read_file("outcomes.csv") == model.outcomes_text(log, given, asked)
    }
  })
}

// Each summary has one of the ages and aheads, and reads each series of each service by each
// heading.
fn every_column(ages: [Hour; 4], aheads: [Hour?; 4]) -> List<Definition> {
  var wanted = List<Definition>()
  for index, summary in ["latest", "average", "minimum", "maximum"] {
    for is_delivery in [false, true] {
      for series in Series.all {
        for heading in Heading.all {
          wanted.push(Definition {
            is_delivery,
            series,
            heading,
            summary,
            max_age: ages[index],
            ahead: aheads[index],
          })
        }
      }
    }
  }

  wanted
}

// Puts all of these events in north's load, and on the hour.
fn crowded(events: [Event]) -> List<Event> {
  events.map(event => Event {
    ..event,
    is_delivery: false,
    series: :load,
    depot: :north,
    happened: Time { hour: event.happened.hour },
    recorded: Time { hour: event.recorded.hour },
  })
}

fn north_load_backtest(look_back: Hour, times: [Time; 2]) -> Trial {
  Trial { is_delivery: false, series: :load, heading: :depot, look_back, times }
}

// Asks about every parcel of the north depot, at each of these moments.
fn north_parcels(moments: [Time]) -> List<Question> {
  moments.flat_map(at => FactId.all.map(parcel => Question {
    depot: :north,
    destination: :south,
    at,
    parcel,
  }))
}

test "together or alone, examples get the rows that a plain model gives" (
  events: List<Event>,
  questions: List<Question>,
  ages: [Hour; 4],
  aheads: [Hour?; 4],
) {
  compare_with_model(events, questions, every_column(ages, [none; 4]) + every_column(ages, aheads))
}

test "the model agrees on a single crowded log, where ties and corrections are common" (
  events: List<Event>,
  moments: List<Time>,
  ages: [Hour; 4],
  aheads: [Hour?; 4],
) {
  questions = moments.map(at => Question { depot: :north, destination: :unnamed, at })
  wanted = every_column(ages, [none; 4]) + every_column(ages, aheads)
  compare_with_model(crowded(events), questions, wanted)
}

test "the model agrees on a record within a microsecond of either end of a window" {
  // The windows run from about hour 2 to about hour 5.
  happened = Time { hour: each(2, 5), nudge: each(Nudge.all), zone: :east }
  recorded = Time { hour: each(2, 5), nudge: each(Nudge.all), zone: :west }
  fact = Event {
    is_delivery: false,
    series: :load,
    depot: :north,
    id: :a,
    happened,
    recorded,
    amount: 1,
  }

  // In the south, the same record corrects one from the middle of the window.
  correction = Event { ..fact, depot: :south }
  original = Event {
    ..correction,
    happened: Time { hour: 3 },
    recorded: Time { hour: 3 },
    amount: 2,
  }

  compare_with_model(
    [fact, correction, original],
    Nudge.all.reversed()
      .map(nudge => Question { depot: :north, destination: :south, at: Time { hour: 5, nudge } }),
    Heading.all.map(heading => Definition {
      is_delivery: false,
      series: :load,
      heading,
      summary: "latest",
      max_age: 3,
    }),
  )
}

test "the model agrees on a record within a microsecond of max_age, a row's moment or its target" {
  // For a row at about hour 5, those are at about hours 2, 5 and 7.
  happened = Time { hour: each(2, 7), nudge: each(Nudge.all), zone: :east }
  recorded = Time { hour: each(2, 5), nudge: each(Nudge.all), zone: :west }
  fact = Event {
    is_delivery: false,
    series: :load,
    depot: :north,
    id: :a,
    happened,
    recorded,
    amount: 1,
  }

  compare_with_model(
    [fact],
    Nudge.all.reversed()
      .map(nudge => Question { depot: :north, destination: :south, at: Time { hour: 5, nudge } }),
    // The second column has a window of one moment, and the third has none.
    [5, 2, 1].map(max_age => Definition { ..north_load, max_age: Hour(max_age), ahead: 2 }),
  )
}

test "a backtest gives the outcomes that the model does, and the table that it gives without one" (
  events: List<Event>,
  questions: List<Question>,
  ages: [Hour; 4],
  aheads: [Hour?; 4],
  asked: Trial,
) {
  compare_backtest(events, questions, every_column(ages, aheads), asked)
}

test "the model agrees on the outcomes in a single crowded log, which a column reads too" (
  events: List<Event>,
  look_back: Hour,
  cutoffs: [Hour; 2],
) {
  asked = north_load_backtest(look_back, [Time { hour: cutoffs[0] }, Time { hour: cutoffs[1] }])
  hourly = List.filled_by(10, at => Time { hour: at })
  compare_backtest(crowded(events), north_parcels(hourly), [north_load], asked)
}

test "the model agrees on a record within a microsecond of look_back, an example or a cutoff" {
  // For an example at about hour 3, those are at about hours 1, 3 and 5. Others are at the split.
  at = each(1, 3, 5)
  near = Time { hour: at, nudge: each(Nudge.all), zone: :east }
  on_time = Event {
    is_delivery: false,
    series: :load,
    depot: :north,
    id: :a,
    happened: near,
    recorded: near,
    amount: 1,
  }

  events = [
    on_time,
    Event { ..on_time, id: :b, recorded: Time { hour: 2 } },
    Event { ..on_time, id: :c, happened: Time { hour: 4 } },
  ]

  cutoff = Time { hour: 5, nudge: each(Nudge.all), zone: :west }
  moments = Nudge.all.flat_map(nudge => [Time { hour: 3, nudge }, Time { hour: 5, nudge }])
  compare_backtest(events, north_parcels(moments), [north_load], north_load_backtest(2, [
    cutoff,
    cutoff,
  ]))
}
