// Ranks a log's records ahead of time, so that a search for the latest can skip most of them.
import ./history { Record }

// Whether the record at `i` happened after the one at `j`. A tie goes to the later record.
pub fn beats(records: [Record], i: Int, j: Int) -> Bool {
  require 0 <= i < records.size, 0 <= j < records.size

  (records[i].happened_at, i) > (records[j].happened_at, j)
}

// The tournament of a range is that of the records before its middle one, then that of those after
// it, and then the position of the whole range's winner. So it has as many items as the range.
pub spec fn is_tournament(winners: [Int], records: [Record], start: Int) -> Bool {
  winner = winners.last() else return true
  half = winners.size / 2
  end = start + winners.size
  0 <= start <= winner < end <= records.size
    and (every i in start..end { not beats(records, i, winner) })
    and is_tournament(winners[..half], records, start)
    and is_tournament(winners[half..winners.size - 1], records, start + half + 1)
}

pub fn play(records: [Record]) -> List<Int> {
  claim result.size == records.size and is_tournament(result, records, 0)

  var winners = List<Int>()
  play_range(edit winners, records, 0, records.size)
  winners
}

fn play_range(edit winners: List<Int>, records: [Record], start: Int, end: Int) {
  require 0 <= start <= end <= records.size

  claim winners.size == (old winners).size + end - start and (old winners).is_prefix_of(winners)
  claim is_tournament(winners[(old winners).size..], records, start)

  if start == end { return }
  middle = start + (end - start) / 2
  var winner = middle
  play_range(edit winners, records, start, middle)
  if start < middle and beats(records, winners[winners.size - 1], winner) {
    winner = winners[winners.size - 1]
  }

  play_range(edit winners, records, middle + 1, end)
  if middle + 1 < end and beats(records, winners[winners.size - 1], winner) {
    winner = winners[winners.size - 1]
  }

  winners.push(winner)
}
