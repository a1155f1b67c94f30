// Why searching across a log's windows, and skipping the gaps, gets each needed record once.
part of service

proof fn all_is_needed_in(log: [Record], range: Window?, planned: [Window]) {
  require every moment: Moment {
    if covers(planned, moment) { range is some(whole) and whole.start <= moment <= whole.end }
  }

  claim identical(needed_in(log, range, planned), needed(log, planned))

  if log.size > 0 { all_is_needed_in(log[..log.size - 1], range, planned) }
}

// If the last record that was read is in a gap, nothing that's needed lies between it and `rest`.
proof fn skipping_a_gap(log: [Record], planned: [Window], range: Window, read: Int, rest: Window) {
  require in_recorded_order(log), 0 < read <= recorded_in(log, range).size, rest.end == range.end
  require recorded_in(log, range)[read - 1].recorded_at < rest.start
  require every moment: Moment {
    if recorded_in(log, range)[read - 1].recorded_at <= moment < rest.start {
      not covers(planned, moment)
    }
  }

  claim identical(
    needed(recorded_in(log, range)[..read], planned) + needed_in(log, rest, planned),
    needed_in(log, range, planned),
  )

  found = recorded_in(log, range)
  narrowing(log, range, rest)
  splitting(found, planned, read, rest)
}

proof fn narrowing(log: [Record], range: Window, rest: Window) {
  require range.start <= rest.start, rest.end <= range.end

  claim identical(recorded_in(recorded_in(log, range), rest), recorded_in(log, rest))

  if log.size > 0 { narrowing(log[..log.size - 1], range, rest) }
}

proof fn splitting(found: [Record], planned: [Window], read: Int, rest: Window) {
  require 0 <= read <= found.size
  require every i, record in found {
    if covers(planned, record.recorded_at) {
      (rest.start <= record.recorded_at <= rest.end) == (read <= i)
    }
  }

  claim identical(
    needed(found[..read], planned) + needed_in(found, rest, planned),
    needed(found, planned),
  )

  if found.size > 0 {
    splitting(found[..found.size - 1], planned, min(read, found.size - 1), rest)
  }
}
