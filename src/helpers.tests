// Short ways to write test data. Times are in hours since 1970.
import ./backtests { Backtest }
import ./columns { Column, Length }
import ./history { History, Record, Value }
import ./windows { Window }

pub fn hour(count: Int) -> Moment { Moment.epoch() + 1h * count }

pub fn hours(start: Int, end: Int) -> Window { Window { start: hour(start), end: hour(end) } }

pub fn record(id: Str, happened: Int, recorded: Int, value: Value?) -> Record {
  Record { id, happened_at: hour(happened), recorded_at: hour(recorded), value }
}

pub fn history_of(log: [Record]) -> History {
  History.of(log, log.first()?.recorded_at) else panic("the test's records are in order")
}

pub fn backlog(max_age: Length) -> Column {
  Column {
    name: "backlog",
    service: :depots,
    series: "backlog",
    key: "depot",
    summary: :latest,
    max_age,
  }
}

pub fn delay() -> Backtest {
  Backtest {
    name: "delay",
    service: :deliveries,
    series: "delay_minutes",
    key: "depot",
    id: "parcel",
    look_back: 7h,
    split: hour(10),
    as_of: hour(20),
  }
}
