// Finds a scope's latest fact by the history's tournament, so a long window costs little more than
// a short one.
part of history

// A tie for the latest goes to the fact that was recorded or corrected last.
pub spec fn last_to_happen(facts: [Fact]) -> Fact? {
  claim (result is none) == (facts.size == 0)
  claim identical(
    result,
    facts.last_where(fact => facts.all(other => other.happened_at <= fact.happened_at)),
  )

  first = try facts.first()
  rest = last_to_happen(facts[1..]) else return first
  if first.happened_at > rest.happened_at { first } else { rest }
}

// A search of the records from `start` up to `end`, for facts that happened in the window.
data Search { window: Window, start: Int, end: Int }

// Returns the last of the scope's facts to happen, without reading them all.
pub fn History.latest(self, scope: Scope) -> Fact? {
  claim identical(result, last_to_happen(facts_in(@records, scope)))

  (start, end) = span(@records, scope.recorded)
  search = Search { window: scope.happened, start, end }
  found = @latest_in(@rounds, 0, search, none)
  proof latest_record_has_latest_fact(self, search, found)
  @fact_at(try found, end, scope.happened)
}

spec fn History.counts(self, search: Search, index: Int) -> Bool {
  0 <= search.start <= index < search.end <= @records.size
    and @fact_at(index, search.end, search.window) is not none
}

// Whether `leader` counts, and the record at `index` doesn't beat it.
spec fn History.holds_off(self, search: Search, leader: Int?, index: Int) -> Bool {
  leader is some(position)
    and @counts(search, position)
    and 0 <= index < @records.size
    and not beats(@records, index, position)
}

// Returns the latest of `leader` and the records that count in this tournament, which begins at the
// record `first`.
fn History.latest_in(self, rounds: [Winners], first: Int, search: Search, leader: Int?) -> Int? {
  proved require 0 <= search.start <= search.end <= @records.size
  proved require is_tournament(rounds, @records, @next_versions, first)
  proved require if leader is some(position) { @counts(search, position) }

  claim if result is some(position) { @counts(search, position) }
  claim if leader is some(position) { @holds_off(search, result, position) }
  claim every index in first..first + rounds.size {
    if @counts(search, index) { @holds_off(search, result, index) }
  }

  winners = rounds.last() else return leader
  if search.end <= first or first + rounds.size <= search.start { return leader }
  winner = tournament.winner_at(winners, @next_versions, search.end) else return leader
  if @records[winner].happened_at < search.window.start { return leader }
  if leader is some(position) and not beats(@records, winner, position) { return leader }

  if @takes_lead(search, winner, leader) { return winner }

  // The winner is outside the search, or has yet to happen. Its neighbors are the likeliest to come
  // next, so they go first.
  (before, after) = tournament.halves(rounds)
  middle = first + before.size
  so_far: Int? = if @takes_lead(search, middle, leader) { middle } else { leader }
  if winner <= middle {
    @latest_in(after, middle + 1, search, @latest_in(before, first, search, so_far))
  } else {
    @latest_in(before, first, search, @latest_in(after, middle + 1, search, so_far))
  }
}

fn History.takes_lead(self, search: Search, index: Int, leader: Int?) -> Bool {
  proved require 0 <= search.start <= search.end <= @records.size

  if not (search.start <= index < search.end) { return false }
  if @fact_at(index, search.end, search.window) is none { return false }
  beats(@records, index, leader else return true)
}

proof fn latest_record_has_latest_fact(past: History, search: Search, found: Int?) {
  decreases search.end - search.start
  require 0 <= search.start <= search.end <= past.records.size
  require if found is some(position) { past.counts(search, position) }
  require every index in search.start..search.end {
    if past.counts(search, index) { past.holds_off(search, found, index) }
  }

  claim identical(
    last_to_happen(standing(past.records[search.start..search.end], search.window)),
    if found is some(position) { past.fact_at(position, search.end, search.window) } else { none },
  )

  if search.start < search.end {
    rest = Search { ..search, start: search.start + 1 }
    if found == search.start {
      facts_are_older(past, rest, past.records[search.start].happened_at)
    } else {
      latest_record_has_latest_fact(past, rest, found)
    }
  }
}

proof fn facts_are_older(past: History, search: Search, moment: Moment) {
  decreases search.end - search.start
  require 0 <= search.start <= search.end <= past.records.size
  require every index in search.start..search.end {
    if past.counts(search, index) { past.records[index].happened_at < moment }
  }

  claim every fact in standing(past.records[search.start..search.end], search.window) {
    fact.happened_at < moment
  }

  if search.start < search.end {
    facts_are_older(past, Search { ..search, start: search.start + 1 }, moment)
  }
}
