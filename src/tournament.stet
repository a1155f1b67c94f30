// Ranks a log's records ahead of time, so that a search for the latest can skip most of them.
//
// A record stands until its next version, so a range's winner depends on how much of the log has
// been read. `next_versions` has the position of each record's next version, or the log's size.
import ./history { Record }

// Whether the record at `i` happened after the one at `j`. A tie goes to the later record.
pub fn beats(records: [Record], i: Int, j: Int) -> Bool {
  require 0 <= i < records.size, 0 <= j < records.size

  (records[i].happened_at, i) > (records[j].happened_at, j)
}

// The positions of the records that win a range in turn, each once those before it are replaced.
pub type Winners = List<Int>

spec fn are_ranked(winners: [Int], records: [Record], next_versions: [Int]) -> Bool {
  every later in 0..winners.size {
    every k in 0..later {
      not beats(records, winners[later], winners[k])
        and next_versions[winners[k]] <= next_versions[winners[later]]
    }
  }
}

// Whether one of these is as good as the record at `i`, for at least as long.
spec fn outlast(winners: [Int], records: [Record], next_versions: [Int], i: Int) -> Bool {
  any winner in winners {
    not beats(records, i, winner) and next_versions[i] <= next_versions[winner]
  }
}

pub spec fn are_winners(
  winners: [Int],
  records: [Record],
  next_versions: [Int],
  start: Int,
  end: Int,
) -> Bool {
  0 <= start <= end <= records.size
    and next_versions.size == records.size
    and (every winner in winners { start <= winner < end })
    and are_ranked(winners, records, next_versions)
    and every i in start..end {
      records[i].value is none or outlast(winners, records, next_versions, i)
    }
}

// The tournament of a range is that of the records before its middle one, then that of those after
// it, and then the whole range's winners. So it has as many items as the range.
pub spec fn is_tournament(
  rounds: [Winners],
  records: [Record],
  next_versions: [Int],
  start: Int,
) -> Bool {
  winners = rounds.last() else return true
  half = rounds.size / 2
  are_winners(winners, records, next_versions, start, start + rounds.size)
    and is_tournament(rounds[..half], records, next_versions, start)
    and is_tournament(rounds[half..rounds.size - 1], records, next_versions, start + half + 1)
}

// Returns the winner among the records that have a value, once this many of the log's records have
// been read.
pub fn winner_at(winners: [Int], next_versions: [Int], records_read: Int) -> Int? {
  winners.get(winners.partition_point(winner => next_versions[winner] < records_read))
}

// A range's middle record parts it into two halves, and is in neither.
fn size_before_middle(range_size: Size) -> Size { range_size / 2 }

// Returns the tournaments of a range's two halves, from the range's own, which can't be empty.
pub fn halves(rounds: [Winners]) -> ([Winners], [Winners]) {
  half = size_before_middle(rounds.size)
  (rounds[..half], rounds[half..rounds.size - 1])
}

// Returns the winners of the range whose tournament ends these rounds.
fn final_winners(rounds: [Winners]) -> [Int] { rounds[rounds.size - 1] }

pub fn play(records: [Record], next_versions: [Int]) -> List<Winners> {
  require next_versions.size == records.size

  claim result.size == records.size and is_tournament(result, records, next_versions, 0)

  var rounds = List<Winners>()
  rounds.reserve(records.size)
  play_range(edit rounds, records, next_versions, 0, records.size)
  rounds
}

fn play_range(
  edit rounds: List<Winners>,
  records: [Record],
  next_versions: [Int],
  start: Int,
  end: Int,
) {
  require 0 <= start <= end <= records.size, next_versions.size == records.size

  claim rounds.size == (old rounds).size + end - start and (old rounds).is_prefix_of(rounds)
  claim is_tournament(rounds[(old rounds).size..], records, next_versions, start)

  if start == end { return }
  middle = start + size_before_middle(end - start)
  var entrants = List<Int>()
  play_range(edit rounds, records, next_versions, start, middle)
  if start < middle { entrants.extend(final_winners(rounds)) }
  if records[middle].value is not none { entrants.push(middle) }
  play_range(edit rounds, records, next_versions, middle + 1, end)
  if middle + 1 < end { entrants.extend(final_winners(rounds)) }
  rounds.push(winners_among(entrants, records, next_versions))
}

fn winners_among(take entrants: List<Int>, records: [Record], next_versions: [Int]) -> Winners {
  proved require next_versions.size == records.size, every i in entrants { 0 <= i < records.size }

  claim every winner in result { (old entrants).has(winner) }
  claim are_ranked(result, records, next_versions)
  claim every i in old entrants { outlast(result, records, next_versions, i) }

  entrants.sort_by(i => (records[i].happened_at, i))

  var winners = List<Int>()
  for done, i in reverse entrants {
    invariant every winner in winners { entrants[done..].has(winner) }
    invariant every better in entrants[done..] { outlast(winners, records, next_versions, better) }

    if winners.last() is some(better) and next_versions[i] <= next_versions[better] { continue }
    winners.push(i)
  }

  winners
}
