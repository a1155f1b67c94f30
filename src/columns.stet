// Column definitions, and reading them from JSON.
import json { Json }
import time
import ./history { Scope }
import ./windows { Window }

pub type Service = depots | deliveries
pub type Summary = latest | average | minimum | maximum
pub type MaxAge = Duration where it >= 0s

pub data Column {
  name: Text,
  service: Service,
  series: Text,
  key: Text,  // the heading under which each example says what to look up, such as its depot
  summary: Summary,
  max_age: MaxAge,
}

// Returns the stretch of time that this column may use, for a row at this moment.
pub fn Column.window(self, at: Moment) -> Window {
  claim result.end == at
  claim every moment: Moment {
    result.has(moment) == (moment <= at and at - moment <= @max_age)
  }

  Window { start: at - @max_age, end: at }
}

pub fn Column.scope(self, at: Moment) -> Scope {
  Scope { recorded: @window(at), happened: @window(at) }
}

pub type Name = Text where not it.is_blank(), "can't be blank"

data Definition is Json {
  name: Name,
  service: Service,
  series: Name,
  key: Name,
  summary: Summary,
  max_age: Text,
}

pub data BadMaxAge { column: Text }

pub BadMaxAge is Shown {
  fn text(self) -> LogLine {
    "the max_age of {@column} must be a length of time such as 90m or 7d, and not negative"
  }
}

pub fn parse_max_age(text: Str) -> MaxAge? { MaxAge.of(try time.parse_duration(text)) }

pub fn parse(text: Str) -> List<Column> {
  json.decode_strict<List<Definition>>(text).map(definition => {
    Definition { name, service, series, key, summary, .. } = definition
    max_age = parse_max_age(definition.max_age) else fail BadMaxAge { column: name }
    Column { name, service, series, key, summary, max_age }
  })
}
