// Stretches of time, and merging those that overlap so that nothing is fetched twice.

// Both ends are included.
pub data Window { start: Moment, end: Moment } where start <= end

pub fn Window.has(self, moment: Moment) -> Bool {
  claim result == (@start <= moment <= @end)

  @start <= moment and moment <= @end
}

pub spec fn covers(windows: [Window], moment: Moment) -> Bool {
  any window in windows { window.start <= moment <= window.end }
}

pub spec fn covers_all_of(windows: [Window], wanted: Window) -> Bool {
  every moment: Moment {
    if wanted.start <= moment <= wanted.end { covers(windows, moment) }
  }
}

pub spec fn are_apart(windows: [Window]) -> Bool {
  every i in 1..windows.size { windows[i - 1].end < windows[i].start }
}

// Returns windows that cover just the same moments, in order and with no overlap.
pub fn merge(wanted: [Window]) -> List<Window> {
  claim every moment: Moment { covers(result, moment) == covers(wanted, moment) }
  claim are_apart(result)

  sorted = wanted.sorted_by(window => window.start)
  var merged = List<Window>()
  for index, window in sorted {
    invariant every moment: Moment { covers(merged, moment) == covers(sorted[..index], moment) }

    absorb(edit merged, window)
  }

  merged
}

fn absorb(edit merged: List<Window>, window: Window) {
  require if merged.last() is some(last) { last.start <= window.start }

  claim every moment: Moment {
    covers(merged, moment) == (covers(old merged, moment) or window.has(moment))
  }

  if merged.last() is some(last) and window.start <= last.end {
    merged[merged.size - 1] = Window { start: last.start, end: max(last.end, window.end) }
  } else {
    merged.push(window)
  }
}
