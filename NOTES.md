# Notes

## Rules that always hold
1. No cell uses a fact or a correction that was recorded after its row's moment, whatever its
   column's `ahead`.
2. A cell uses each fact as it stood at that moment: once, as last corrected, and not if withdrawn.
3. A value that's older at its column's *target* (the row's moment plus `ahead`) than the column
   allows is left empty, and every empty cell is counted.
4. Every example yields exactly one row, in the order given.
5. A row is the same whichever other examples were requested alongside it, and whatever was
   fetched for them.
6. Each saved file is whole or untouched. A service's failure never shows up as an empty cell or a
   pending outcome.
7. No record that a cell or an outcome needs is skipped or used twice, wherever a page ends.
8. Nearby examples share calls, and a long stretch that no cell or outcome needs isn't paged through.
9. No outcome or state uses a record from after its cutoff, so nothing recorded after `split`
   changes a training row.
10. Nothing that's fetched for an outcome changes the table or its counts.
11. Every example has exactly one outcome row, the same whichever other examples and columns were
    requested.
12. A run in which every `ahead` is zero has the cells, counts and calls of one with no `ahead`.
13. A column's `ahead` changes no other column, and no example's set or outcome.
14. When the last save succeeds, a backtest's table and outcomes come from one run, whatever other
    backtest shares both outputs, and despite Ctrl-C or SIGTERM.
15. A service's rate limit never changes what a run saves or counts. It only slows the run down,
    unless it lets none of the run's calls through for five tries. That fails the run, whoever is
    using the limit up. Only a 429 is a rate limit, and a 503 isn't.

## Other rules
- However a log's merged ranges are divided into groups of neighbors, it takes no more calls than
  one search across each group would, plus one a group, plus one for its first record. That holds
  for any page size, and doesn't count retries.
- Apart from its first record, nothing is asked for from before a log's earliest range or after its
  latest.
- A cell's range runs from `max_age` before its target through its row's moment. There's none if
  `ahead` is longer than `max_age`, but its log is still asked for its first record.
- A record from between ranges changes no cell, outcome or count, but is checked like any other.
- The services are "depots" and "deliveries", and take no credentials. A reply has no total, so a
  record that a service leaves out gives a wrong or empty cell, with no warning.
- Stale and missing are two counts. An empty cell is *stale* if a record that's too old at its
  target had arrived by the row's moment, even one that was withdrawn since. Otherwise it's *missing*.
- An example dated in the future gets a row like any other.
- A record from exactly the row's moment is known. A fact that happens exactly at the target is
  used, and so is one that's exactly `max_age` old then.
- A fact that's recorded once it has happened ages from when it happened, so correcting its value
  doesn't make it fresh.
- A fact recorded ahead of time is only used if it happens by the target, and ages from its last
  record, so a correction can make it fresh. With a `max_age` of 12h, one that happened an hour ago
  but was last recorded two days ago isn't used.
- `latest` is the last fact to happen. A tie goes to the one whose record is later in the log, as
  does a tie between two versions of a fact.
- `average` gives each fact the same weight. It's added up in floating point, so three facts of 0.1
  give 0.10000000000000002, and small values can vanish beside huge ones: 1e16, 1 and -1e16 give 0.
- Times are compared to the microsecond. A `recorded_at` that's finer, or in a leap second, is
  rounded up, and other times down. So a record from exactly such a moment isn't yet known at it.
- Values are 64-bit floats. One beyond ±1e100 fails the run, so that no average can overflow.
- An id or a cursor with half of a surrogate pair, such as a lone `\ud83d`, fails the run.
- An example with an empty key has missing cells. Keys are otherwise sent exactly as written.
- An example that can't be read fails the run, as does a time of day with no offset. Blank lines are
  skipped.
- A column's name can't repeat another heading, and nor can the three that a backtest adds. An output
  can't be an input or the other output, under any spelling or through a link.
- A backtest that gets SIGINT, SIGTERM, SIGHUP or SIGQUIT while it's saving carries on as if it
  hadn't, so it prints its counts and exits with 0.
- A backtest holds an flock on the earlier outcomes file while it saves, and waits for as long as
  anyone else has one. A run with no backtest takes no turn, and replaces just the table.
- Up to 8 calls run at once. Each gets 30 s, and up to 5 tries if it's lost, is cut short or gets a
  408, 425 or 5xx. Retry-After is obeyed for up to 160 s a call, and beyond that the run fails.
  A 404 is a failure, and not an empty log. A page of over 16 MiB is refused as incomplete.
- An error is retried by its status and Retry-After, whatever state its body is in. A page whose gzip
  is damaged counts as cut short, and the 16 MiB applies both before and after it's unzipped.
- 429s have five tries and 160 s of their own, which start again whenever another call to either
  service gets through. So a log that's always refused fails the run only once the others are
  fetched. One Retry-After of over 160 s fails it at once.
- Besides its ranges, each log is asked for its first record, to tell stale cells from missing ones.
  The run fails if the service then has none, or gives one that's later than a record that it sent.
- An outcome's range runs from `look_back` before its example through its cutoff. There's none if
  the example is `missing`, or is more than `look_back` after `as_of`, which makes it `pending`.
- An example after `as_of` is `early` by its records up to `as_of` alone.
- `look_back` limits when a record was recorded, and not when its fact happened.
- `split` and `as_of` are rounded down like `at`, before they're compared with it or each other.
