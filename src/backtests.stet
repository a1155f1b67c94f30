// A backtest's plan, and reading it from JSON.
import json { Json }
import ./columns { Length, Name, Service }
import ./examples
import ./windows { Window }

pub data Backtest {
  name: Text,
  service: Service,
  series: Text,
  key: Text,  // the heading under which each example says which log its fact is in
  id: Text,   // the heading under which it gives that fact's id
  look_back: Length,
  split: Moment,
  as_of: Moment,
} where split <= as_of

pub table RowSet | label: Str {
  training       | "train"
  testing        | "test"
}

pub fn Backtest.set_of(self, at: Moment) -> RowSet {
  claim (result is :training) == (at < @split)

  if at < @split { :training } else { :testing }
}

pub fn Backtest.cutoff(self, at: Moment) -> Moment {
  claim result == if at < @split { @split } else { @as_of }

  match @set_of(at) {
    :training => @split
    :testing => @as_of
  }
}

// Returns when the records of an example at this moment may have been recorded. It's none if the
// example comes more than `look_back` after its cutoff.
pub fn Backtest.window(self, at: Moment) -> Window? {
  claim if result is some(window) { window.end == @cutoff(at) }
  claim every moment: Moment {
    (result is some(window) and window.has(moment))
      == (at - moment <= @look_back and moment <= @cutoff(at))
  }

  start = at - @look_back
  end = @cutoff(at)
  if start <= end { Window { start, end } } else { none }
}

// The headings that an outcome's row has after its example's own.
pub fn Backtest.headings(self) -> List<Text> { ["{@name}_set", "{@name}_state", @name] }

data Definition is Json {
  name: Name,
  service: Service,
  series: Name,
  key: Name,
  id: Name,
  look_back: Text,
  split: Text,
  as_of: Text,
}

pub type Problem = bad_look_back | bad_moment(field: Text) | as_of_before_split

pub Problem is Shown {
  fn text(self) -> LogLine {
    match self {
      :bad_look_back => "look_back must be a length of time such as 90m or 7d, and not negative"
      :bad_moment(field) => "{field} must be a moment such as 2027-01-04T09:30:00Z or 2027-01-04"
      :as_of_before_split => "as_of can't be before split"
    }
  }
}

pub fn parse(text: Str) -> Backtest {
  definition = json.decode_strict<Definition>(text)
  Definition { name, service, series, key, id, .. } = definition
  look_back = columns.parse_length(definition.look_back) else fail Problem.bad_look_back
  split = examples.parse_moment(definition.split) else fail Problem.bad_moment("split")
  as_of = examples.parse_moment(definition.as_of) else fail Problem.bad_moment("as_of")
  if as_of < split { fail Problem.as_of_before_split }
  Backtest { name, service, series, key, id, look_back, split, as_of }
}
