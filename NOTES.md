# Notes

## Open questions
- **What do the two services speak?** SPEC.md gives no API. This program takes them to be "depots"
  and "deliveries", each an append-only log that's searched by when its records were *recorded*,
  with no credentials. Searching by when facts *happened* would miss a correction that moves a fact
  out of the range, unless another example chanced to fetch it.
- **Are stale and empty cells one count or two?** Both are given. An empty cell is *stale* if a
  record too old for its column had arrived by the row's moment, even one that was withdrawn since.
  Otherwise it's *missing*.
- **Should an example dated in the future be refused?** It gets a row like any other, so its values
  may change in a later run, as more facts arrive.
- **Should a fact that's recorded ahead of time age from its record?** It does. With a `max_age` of
  12h, one that happened an hour ago but was recorded two days ago isn't used, and `latest` gives an
  older fact. Aging it from when it happened would mean fetching each log from its start.
- **Does `average` have to be exact, or quick over long windows?** It's neither. It's rounded as
  described below, and 100,000 examples averaging 90 days of one log of 260,000 records take 24 s.
  An exact running sum could mend both, and would change some values' last digits.
- **May the gaps between ranges be fetched too?** They aren't, and one log's ranges are fetched one
  after another. So with a `max_age` of 5m, 3,000 scattered examples take about 2,900 calls, or a
  minute at 20 ms each, where the whole log is 263 pages.
- **Can a service say how many records a search has?** Nothing shows that one was left out, so the
  cell is then wrong or empty with no warning. A total on the last page would show a lost page.

## Rules that always hold
1. No cell uses a fact or a correction that was recorded after its row's moment.
2. A cell uses each fact as it stood at that moment: once, as last corrected, and not if withdrawn.
3. A value that's older than its column allows is left empty, and every empty cell is counted.
4. Every example yields exactly one row, in the order given.
5. A row is the same whichever other examples were requested alongside it.
6. I get the whole table or none of it. A service's failure never shows up as an empty cell.

## Other rules
- A record from exactly the row's moment is known, and a fact exactly `max_age` old is allowed.
- A fact's age counts from when it happened, so correcting its value doesn't make it fresh.
- A fact recorded ahead of time isn't used until it happens, and ages from when it was recorded.
- `latest` is the last fact to happen. A tie goes to the one whose record is later in the log, as
  does a tie between two versions of a fact.
- `average` gives each fact the same weight. It's added up in floating point, so three facts of 0.1
  give 0.10000000000000002, and small values can vanish beside huge ones: 1e16, 1 and -1e16 give 0.
- Times are compared to the microsecond. A `recorded_at` that's finer, or in a leap second, is
  rounded up, and other times down. So a record from exactly such a moment isn't yet known at it.
- Values are 64-bit floats. One beyond ±1e100 fails the run, so that no average can overflow.
- An id or a cursor with half of a surrogate pair, such as a lone `\ud83d`, fails the run.
- An example with an empty key has missing cells. Keys are otherwise sent exactly as written.
- An example that can't be read fails the run, as does a time of day with no offset. Blank lines are
  skipped.
- A column's name can't repeat another heading, and `--out` can't be one of the inputs.
- Up to 8 calls run at once. Each gets 30 s, and up to 5 tries if it's lost, is cut short or gets a
  408, 425, 429 or 5xx. Retry-After is obeyed for up to 160 s a call, and beyond that the run fails.
  A 404 is a failure, and not an empty log. A page of over 16 MiB is refused as incomplete.
- Besides its ranges, each log is asked for its first record, to tell stale cells from missing ones.
  The run fails if the service then has none, or gives one that's later than a record that it sent.
