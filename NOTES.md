# Notes

There are no open questions about the spec.

## Rules that always hold
1. No cell uses a fact or a correction that was recorded after its row's moment, whatever its
   column's `ahead`. No outcome or state uses one from after its cutoff, so nothing that's recorded
   after `split` changes a training row.
2. A cell uses each fact as it stood at its row's moment: once, as last corrected, and not if
   withdrawn.
3. A value that's older at its column's target than the column allows is left empty, and every empty
   cell is counted.
4. Every example yields exactly one row, and in a backtest exactly one outcome row, in the order
   given.
5. A cell depends only on its own example, column and log, and an outcome row only on its own
   example, the plan and its log. No other example, column or `ahead` changes either, nor does
   anything that was fetched for one. A backtest changes neither the table nor its counts.
6. Each saved file is whole or untouched. A service's failure never shows up as an empty cell or a
   pending outcome.
7. No record that a cell or an outcome needs is skipped or used twice, wherever a page ends.
8. Nearby examples share calls, and a long stretch that no cell or outcome needs isn't paged through.
9. When the last save succeeds, a backtest's table and outcomes come from one run, whatever other
   backtest shares both outputs, and despite Ctrl-C or SIGTERM.
10. A service's rate limit never changes what a run saves or counts. It only slows the run down,
    unless it lets none of the run's calls through for five tries. That fails the run, whoever is
    using the limit up. Only a 429 is a rate limit, and a 503 isn't.

## Other rules

### Inputs
- An example with an empty key has missing cells. Keys are otherwise sent exactly as written.
- An example that can't be read fails the run, as does a time of day with no offset. Blank lines are
  skipped.
- A column's name can't repeat another heading, and nor can the three that a backtest adds. An output
  can't be an input or the other output, under any spelling or through a link.
- A `recorded_at` that's finer than a microsecond, or in a leap second, is rounded up. Every other
  time is rounded down before it's compared, including `at`, `split` and `as_of`.

### Cells and outcomes
- A record from exactly the row's moment is known, and a fact that's exactly `max_age` old at the
  target is used.
- A record that's too old makes an empty cell stale even if its fact was withdrawn since.
- Values are 64-bit floats, and `average` adds them up as such. So three facts of 0.1 give
  0.10000000000000002, and small values can vanish beside huge ones: 1e16, 1 and -1e16 give 0.
- An example after `as_of` is `early` by its records up to `as_of` alone.

### Fetching
- A cell's range runs from `max_age` before its target through its row's moment. There's none if
  `ahead` is longer than `max_age`, but its log is still asked for its first record.
- An outcome's range runs from `look_back` before its example through its cutoff. There's none if
  the example is `missing`, or is more than `look_back` after `as_of`, which makes it `pending`.
- However a log's merged ranges are divided into groups of neighbors, it takes no more calls than
  one search across each group would, plus one a group, plus one for its first record. That holds
  for any page size, and doesn't count retries.
- The run fails if a log has sent a record, and then has no first record or gives a later one.
- An id or a cursor with half of a surrogate pair, such as a lone `\ud83d`, fails the run.

### Retries
- Up to 8 calls run at once. Each gets 30 s, and up to 5 tries if it's lost, is cut short or gets a
  408, 425 or 5xx. Retry-After is obeyed for up to 160 s a call, and beyond that the run fails.
  A 404 is a failure, and not an empty log.
- An error is retried by its status and Retry-After, whatever state its body is in, unless it has
  `x-should-retry: false`. A page whose gzip is damaged counts as cut short.
- 429s have five tries and 160 s of their own, which start again whenever another call to either
  service ends in anything but a 429. So a log that's always refused fails the run only once the
  others are fetched. One Retry-After of over 160 s fails it at once.

### Saving
- A backtest that gets SIGINT, SIGTERM, SIGHUP or SIGQUIT while it's saving carries on as if it
  hadn't, so it prints its counts and exits with 0.
- A backtest holds an flock on the earlier outcomes file while it saves, and waits for as long as
  anyone else has one. A run with no backtest takes no turn, and replaces just the table.
