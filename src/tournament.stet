// Ranks a log's records ahead of time, so that a search for the latest can skip most of them.
//
// A record stands until its next version, so a range's winner depends on how much of the log has
// been read. `ends` has the position of each record's next version, or the log's size.
import ./history { Record }

// Whether the record at `i` happened after the one at `j`. A tie goes to the later record.
pub fn beats(records: [Record], i: Int, j: Int) -> Bool {
  require 0 <= i < records.size, 0 <= j < records.size

  (records[i].happened_at, i) > (records[j].happened_at, j)
}

// The positions of the records that win a range in turn, each once those before it are replaced.
pub type Winners = List<Int>

spec fn are_ranked(winners: [Int], records: [Record], ends: [Int]) -> Bool {
  every later in 0..winners.size {
    every k in 0..later {
      not beats(records, winners[later], winners[k]) and ends[winners[k]] <= ends[winners[later]]
    }
  }
}

// Whether one of these is as good as the record at `i`, for at least as long.
spec fn outlast(winners: [Int], records: [Record], ends: [Int], i: Int) -> Bool {
  any winner in winners { not beats(records, i, winner) and ends[i] <= ends[winner] }
}

pub spec fn are_winners(
  winners: [Int],
  records: [Record],
  ends: [Int],
  start: Int,
  end: Int,
) -> Bool {
  0 <= start <= end <= records.size
    and ends.size == records.size
    and (every winner in winners { start <= winner < end })
    and are_ranked(winners, records, ends)
    and every i in start..end {
      records[i].value is none or outlast(winners, records, ends, i)
    }
}

// The tournament of a range is that of the records before its middle one, then that of those after
// it, and then the whole range's winners. So it has as many items as the range.
pub spec fn is_tournament(rounds: [Winners], records: [Record], ends: [Int], start: Int) -> Bool {
  winners = rounds.last() else return true
  half = rounds.size / 2
  are_winners(winners, records, ends, start, start + rounds.size)
    and is_tournament(rounds[..half], records, ends, start)
    and is_tournament(rounds[half..rounds.size - 1], records, ends, start + half + 1)
}

// Returns the winner among the records that have a value, and that nothing before `end` replaced.
pub fn winner_at(winners: [Int], ends: [Int], end: Int) -> Int? {
  winners.get(winners.partition_point(winner => ends[winner] < end))
}

pub fn play(records: [Record], ends: [Int]) -> List<Winners> {
  require ends.size == records.size

  claim result.size == records.size and is_tournament(result, records, ends, 0)

  var rounds = List<Winners>()
  rounds.reserve(records.size)
  play_range(edit rounds, records, ends, 0, records.size)
  rounds
}

fn play_range(edit rounds: List<Winners>, records: [Record], ends: [Int], start: Int, end: Int) {
  require 0 <= start <= end <= records.size, ends.size == records.size

  claim rounds.size == (old rounds).size + end - start and (old rounds).is_prefix_of(rounds)
  claim is_tournament(rounds[(old rounds).size..], records, ends, start)

  if start == end { return }
  middle = start + (end - start) / 2
  var entrants = List<Int>()
  play_range(edit rounds, records, ends, start, middle)
  if start < middle { entrants.extend(rounds[rounds.size - 1]) }
  if records[middle].value is not none { entrants.push(middle) }
  play_range(edit rounds, records, ends, middle + 1, end)
  if middle + 1 < end { entrants.extend(rounds[rounds.size - 1]) }
  rounds.push(winners_among(entrants, records, ends))
}

fn winners_among(take entrants: List<Int>, records: [Record], ends: [Int]) -> Winners {
  proved require ends.size == records.size, every i in entrants { 0 <= i < records.size }

  claim every winner in result { (old entrants).has(winner) }
  claim are_ranked(result, records, ends)
  claim every i in old entrants { outlast(result, records, ends, i) }

  entrants.sort_by(i => (records[i].happened_at, i))

  var winners = List<Int>()
  for done, i in reverse entrants {
    invariant every winner in winners { entrants[done..].has(winner) }
    invariant every better in entrants[done..] { outlast(winners, records, ends, better) }

    if winners.last() is some(better) and ends[i] <= ends[better] { continue }
    winners.push(i)
  }

  winners
}
