// Column definitions, and reading them from JSON.
import json { Json }
import time
import ./history { Scope }
import ./windows { Window }

pub type Service = depots | deliveries
pub type Summary = latest | average | minimum | maximum
pub type Length = Duration where it >= 0s

pub data Column {
  name: Text,
  service: Service,
  series: Text,
  key: Text,  // the heading under which each example says what to look up, such as its depot
  summary: Summary,
  max_age: Length,
  ahead: Length = 0s,  // how long after its row's moment a cell's target is
}

// How old something from `moment` is at the target of a row at `at`. It's in microseconds, since a
// sum of times is clamped to their range.
pub spec fn Column.age(self, at: Moment, moment: Moment) -> Int {
  at.micros() + @ahead.micros() - moment.micros()
}

pub spec fn Column.is_too_old(self, at: Moment, moment: Moment) -> Bool {
  @age(at, moment) > @max_age.micros()
}

// Returns what this column may use for a row at this moment: facts that happen by its target, but
// only as they were recorded by the row's own moment. It's none if even a record from that moment
// would be too old at the target.
pub fn Column.scope(self, at: Moment) -> Scope? {
  claim (result is none) == @is_too_old(at, at)
  claim if result is some(scope) {
    scope.recorded.end == at and every moment: Moment {
      scope.recorded.has(moment) == (moment <= at and not @is_too_old(at, moment))
        and scope.happened.has(moment) == (0 <= @age(at, moment) <= @max_age.micros())
    }
  }

  if @ahead > @max_age { return none }
  start = at - (@max_age - @ahead)  // not from the target, which a huge `ahead` would clamp
  Scope { recorded: Window { start, end: at }, happened: Window { start, end: at + @ahead } }
}

pub type Name = Text where not it.is_blank(), "can't be blank"

data Definition is Json {
  name: Name,
  service: Service,
  series: Name,
  key: Name,
  summary: Summary,
  max_age: Text,
  ahead: Text?,
}

pub data BadLength { field: Text, column: Text }

pub BadLength is Shown {
  fn text(self) -> LogLine {
    "the {@field} of {@column} must be a length of time such as 90m or 7d, and not negative"
  }
}

pub fn parse_length(text: Str) -> Length? { Length.of(try time.parse_duration(text)) }

pub fn parse(text: Str) -> List<Column> {
  json.decode_strict<List<Definition>>(text).map(definition => {
    Definition { name, service, series, key, summary, .. } = definition
    max_age = parse_length(definition.max_age)
      else fail BadLength { field: "max_age", column: name }
    ahead = parse_length(definition.ahead else "0s")
      else fail BadLength { field: "ahead", column: name }
    Column { name, service, series, key, summary, max_age, ahead }
  })
}
