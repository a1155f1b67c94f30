// Stretches of time, and merging those that overlap so that nothing is fetched twice.

// Both ends are included.
pub data Window { start: Moment, end: Moment } where start <= end

pub fn Window.has(self, moment: Moment) -> Bool {
  claim result == (@start <= moment <= @end)

  @start <= moment and moment <= @end
}

pub spec fn covers(windows: [Window], moment: Moment) -> Bool {
  any window in windows { window.start <= moment <= window.end }
}

pub spec fn covers_all_of(windows: [Window], wanted: Window) -> Bool {
  every moment: Moment {
    if wanted.start <= moment <= wanted.end { covers(windows, moment) }
  }
}

pub spec fn are_apart(windows: [Window]) -> Bool {
  every i in 1..windows.size { windows[i - 1].end < windows[i].start }
}

// Returns one window from the start of the first to the end of the last, with the gaps between
// them.
pub fn across(windows: [Window]) -> Window? {
  proved require are_apart(windows)

  claim every moment: Moment {
    if covers(windows, moment) { result is some(whole) and whole.start <= moment <= whole.end }
  }

  claim if result is some(whole) { covers(windows, whole.start) and covers(windows, whole.end) }

  Window { start: try windows.first()?.start, end: try windows.last()?.end }
}

// Returns the first moment, at or after this one, that's in one of the windows.
pub fn next_covered(windows: [Window], moment: Moment) -> Moment? {
  proved require are_apart(windows)

  claim if result is some(next) { moment <= next and covers(windows, next) }
  claim every later: Moment {
    if moment <= later and covers(windows, later) { result is some(next) and next <= later }
  }

  upcoming = try windows.get(windows.partition_point(window => window.end < moment))
  max(moment, upcoming.start)
}

// Returns windows that cover just the same moments, in order and with no overlap.
pub fn merge(wanted: [Window]) -> List<Window> {
  claim every moment: Moment { covers(result, moment) == covers(wanted, moment) }
  claim are_apart(result)

  sorted = wanted.sorted_by(window => window.start)
  var merged = List<Window>()
  for index, window in sorted {
    invariant every moment: Moment { covers(merged, moment) == covers(sorted[..index], moment) }

    absorb(edit merged, window)
  }

  merged
}

fn absorb(edit merged: List<Window>, window: Window) {
  require if merged.last() is some(last) { last.start <= window.start }

  claim every moment: Moment {
    covers(merged, moment) == (covers(old merged, moment) or window.has(moment))
  }

  if merged.last() is some(last) and window.start <= last.end {
    merged[merged.size - 1] = Window { start: last.start, end: max(last.end, window.end) }
  } else {
    merged.push(window)
  }
}
