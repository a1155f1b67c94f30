// What a service has recorded about one thing, and which of its facts stood at a given moment.
part latest

import ./tournament { Winners, beats, is_tournament }
import ./windows { Window, covers }

// This range keeps any total of a column's values finite.
pub type Value = F64 where -1e100 <= it <= 1e100

// One entry in a service's log. A later record with the same id corrects the fact, and may change
// its value or when it happened. One with no value withdraws it.
pub data Record { id: Text, happened_at: Moment, recorded_at: Moment, value: Value? }

pub data Fact { happened_at: Moment, value: Value }

// When a fact must have been recorded, and when it must happen, for a cell to use it.
pub data Scope { recorded: Window, happened: Window }

pub spec fn in_recorded_order(records: [Record]) -> Bool {
  every j in 0..records.size {
    every i in 0..j { records[i].recorded_at <= records[j].recorded_at }
  }
}

pub spec fn recorded_in(records: [Record], window: Window) -> [Record] {
  records.filter(record => window.start <= record.recorded_at <= window.end)
}

// The facts left by reading these records in order: the last record of each id counts, if it has a
// value and happened in the window.
pub spec fn standing(records: [Record], window: Window) -> [Fact] {
  claim result.size <= records.size

  first = records.first() else return []
  rest = standing(records[1..], window)
  if any later in records[1..] { later.id == first.id } { return rest }
  if not (window.start <= first.happened_at <= window.end) { return rest }
  value = first.value else return rest
  [Fact { happened_at: first.happened_at, value }] + rest
}

pub spec fn facts_in(records: [Record], scope: Scope) -> [Fact] {
  standing(recorded_in(records, scope.recorded), scope.happened)
}

// Whether `next` is the position of the next record with this one's id, or the end if there's none.
spec fn is_next_version(records: [Record], index: Int, next: Int) -> Bool {
  0 <= index < next <= records.size
    and (next == records.size or records[next].id == records[index].id)
    and every between in index + 1..next { records[between].id != records[index].id }
}

spec fn begins_by(began_at: Moment?, records: [Record]) -> Bool {
  first = records.first() else return true
  began_at is some(began) and began <= first.recorded_at
}

spec fn are_earliest(earliest: [Moment], records: [Record]) -> Bool {
  earliest.size == records.size and every last, moment in earliest {
    (every i in 0..=last { moment <= records[i].happened_at })
      and any i in 0..=last { moment == records[i].happened_at }
  }
}

// The parts of a log that were fetched.
pub type History {
  pub readonly records: List<Record>,
  pub readonly began_at: Moment?,  // when the whole log's first record was recorded
  next_versions: List<Int>,        // many cells read a record, so its correction is found just once
  rounds: List<Winners>,           // a tournament of the records, by when they happened
  earliest: List<Moment>,          // for each record, the earliest happened_at up to and with it
}
  claim in_recorded_order(@records) and begins_by(@began_at, @records)
  claim @next_versions.size == @records.size
  claim every i in 0..@records.size { is_next_version(@records, i, @next_versions[i]) }
  claim @rounds.size == @records.size and is_tournament(@rounds, @records, @next_versions, 0)
  claim are_earliest(@earliest, @records)

// Whether `past` is what a service with this log gives for these windows.
pub spec fn is_fetched(past: History, log: [Record], fetched: [Window]) -> Bool {
  identical(past.records, log.filter(record => covers(fetched, record.recorded_at)))
    and past.began_at == log.first()?.recorded_at
}

// Returns none unless the records are in the order that they were recorded, from `began_at` on.
pub fn History.of(take records: List<Record>, began_at: Moment?) -> History? {
  claim (result is not none)
    == (in_recorded_order(old records) and begins_by(began_at, old records))
  claim if result is some(history) {
    identical(history.records, old records) and history.began_at == began_at
  }

  if records.first() is some(first) and first.recorded_at < (try began_at) { return none }
  for i in 1..records.size {
    if records[i].recorded_at < records[i - 1].recorded_at { return none }
  }

  next_versions = find_next_versions(records)
  rounds = tournament.play(records, next_versions)
  earliest = find_earliest(records)
  History { records, began_at, next_versions, rounds, earliest }
}

fn find_earliest(records: [Record]) -> List<Moment> {
  claim are_earliest(result, records)

  var earliest = List<Moment>()
  earliest.reserve(records.size)
  for record in records {
    earliest.push(min(record.happened_at, earliest.last() else record.happened_at))
  }

  earliest
}

fn find_next_versions(records: [Record]) -> List<Int> {
  claim result.size == records.size
  claim every i in 0..records.size { is_next_version(records, i, result[i]) }

  var next_versions = List.filled(records.size, records.size), nearest = Map<Str, Int>()
  for index, record in reverse records {
    invariant every id, i in nearest { index <= i < records.size and records[i].id == id }
    invariant every i in index..records.size {
      nearest.get(records[i].id) is some(first) and first <= i
    }

    if nearest.get(record.id) is some(next) { next_versions[index] = next }
    nearest[record.id] = index
  }

  next_versions
}

// Returns the scope's facts, as they stood once its last record had arrived.
pub fn History.facts(self, scope: Scope) -> List<Fact> {
  claim identical(result, facts_in(@records, scope))
  claim every fact in result { scope.happened.has(fact.happened_at) }

  (start, end) = span(@records, scope.recorded)
  var facts = List<Fact>()
  facts.reserve(end - start)
  for index in start..end {
    invariant identical(
      facts + standing(@records[index..end], scope.happened),
      standing(@records[start..end], scope.happened),
    )

    if @fact_at(index, end, scope.happened) is some(fact) { facts.push(fact) }
  }

  facts
}

// Returns the record's fact, if it happened in the window and nothing before `end` replaced it.
fn History.fact_at(self, index: Int, end: Int, window: Window) -> Fact? {
  proved require 0 <= index < @records.size

  record = @records[index]
  if @next_versions[index] < end or not window.has(record.happened_at) { return none }
  Fact { happened_at: record.happened_at, value: try record.value }
}

// Returns whether, by the window's end, a record had arrived that's too old for the window.
pub fn History.has_older_record(self, window: Window) -> Bool {
  claim result
    == ((@began_at is some(began) and began < window.start)
      or any record in recorded_in(@records, window) { record.happened_at < window.start })

  if @began_at is some(began) and began < window.start { return true }

  // So the window's records start with the history's first.
  (_, end) = span(@records, window)
  end > 0 and @earliest[end - 1] < window.start
}

// Returns where the records that were recorded in the window start and end.
pub fn span(records: [Record], window: Window) -> (Int, Int) {
  proved require in_recorded_order(records)

  claim 0 <= result.0 <= result.1 <= records.size
  claim identical(records[result.0..result.1], recorded_in(records, window))

  start = records.partition_point(record => record.recorded_at < window.start)
  end = records.partition_point(record => record.recorded_at <= window.end)
  proof window_is_a_slice(records, window, start, end)
  (start, end)
}

proof fn window_is_a_slice(records: [Record], window: Window, start: Int, end: Int) {
  require 0 <= start <= end <= records.size
  require every i, record in records {
    (window.start <= record.recorded_at <= window.end) == (start <= i < end)
  }

  claim identical(recorded_in(records, window), records[start..end])

  if records.size > 0 {
    last = records.size - 1
    window_is_a_slice(records[..last], window, min(start, last), min(end, last))
  }
}

pub proof fn fetching_keeps_window(log: [Record], fetched: [Window], window: Window) {
  require windows.covers_all_of(fetched, window)

  claim identical(
    recorded_in(log.filter(record => covers(fetched, record.recorded_at)), window),
    recorded_in(log, window),
  )

  if log.size > 0 { fetching_keeps_window(log[..log.size - 1], fetched, window) }
}
