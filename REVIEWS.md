# Reviews

## 2027-01-08, at 2b018cc

No answer broke a rule, and nothing was lost or panicked. Two kinds of log make a run far too slow.
Dates below are in January 2027, and times are in UTC.

### What was tried
The built program was run against a new service on real sockets:
- 1,500 random backtests, compared with a new model of README.md's rules. They had ties, corrections,
  withdrawals, `ahead`, time zones, pages of 1 to 1,000 records, and odd text in keys and cursors.
- Odd lengths of time, timestamps, numbers, CSV and JSON, and service addresses with a path or query.
- Lost, flaky, slow and rate-limited calls, short outages, one bad log among 200, and a growing log.
- Outputs that are links, devices or inputs, an input replaced during a run, the table as the next
  run's examples, and signals while fetching.
- Logs of up to 490,000 records in several shapes, and up to a million examples.

### Bugs
README.md's "Size" describes both costs in general terms, but its figures don't show these cases.

**1. An `average` takes minutes when a log's history was imported all at once.**
- Input: one log of 260,000 facts with different ids, which happen two minutes apart from
  2026-01-01, and were all recorded at 00:00 on the 1st. Fact i has the value i mod 13. There are
  100,000 examples, spread evenly over the 7 days from then, and one column, an `average` with a
  `max_age` of `7d`.
- Right: a few seconds. Only 2,240 of the facts are young enough for any cell. With just those in
  the log, the program saves the identical table in 0.4 s, and a `latest` over the whole log takes 1 s.
- Seen: 122 s, and 116 s in another run.

**2. A `latest` is 45 times slower when a roster is recorded far in advance.**
- Input: one log of 8,760 hourly facts with different ids, which happen from 00:00 on the 1st, and
  were all recorded the day before that. There are a million examples, spread evenly over the year,
  and two `latest` columns with a `max_age` of `400d`, one with an `ahead` of `6h` and one without.
- Right: a few seconds. If each fact is recorded a day before it happens instead, the run takes
  2.2 s. README.md gives 10 s for a million examples with eight columns on year-long rosters.
- Seen: 99 s. Shorter notice is slow too, if it's repeated. A week's hourly forecast that's corrected
  every hour for 90 days took 21 s, for just 100,000 examples and one column.

### For the owner to decide
Each of these follows the written rules, but could hurt a user.

1. **One correction can make `latest` give a shift that's over, where the cell would have been stale.**
   A roster recorded on the 1st has 12 staff at 06:00 on the 9th, 8 at 14:00 and 4 at 22:00. With a
   `max_age` of `7d` and an `ahead` of `6h`, examples at 09:00 and 17:00 on the 9th are both stale.
   If the 06:00 shift is corrected to 11 on the 8th, both get 11 and count as filled, though the
   roster says 8 and 4. A fact recorded ahead of time ages from its last record, so the correction
   does make it fresh, which NOTES.md's "correcting its value doesn't make it fresh" doesn't suggest.
   Should the cell be stale when a later fact is known, but too old?
2. **A short `look_back` can turn an outcome that was already known into a `known` one.** A delay of
   20 happens and is recorded on the 1st, and is sent again unchanged on the 11th. The example is on
   the 10th, and `split` is the 12th. With a `look_back` of `30d` it's `early`. With `7d` it's
   `known,20`, while a `latest` column on that log with a `max_age` of `30d` shows the same 20. That
   flatters a predictor, with no warning.
3. **A column with `ahead` can show an example its own outcome.** A delay of 20 is recorded on the
   9th, to happen at 03:00 on the 10th. For an example at 00:00 on the 10th, the outcome is
   `known,20`, and a `latest` column on that log with an `ahead` of `6h` is 20. Should that be `early`?
4. **A record that no cell needs can fail the run.** A log has records on the 1st, 3rd and 5th, and
   the middle one's value is a string. With a `max_age` of `1h`, examples on the 1st and the 5th
   each get a row alone, but together they exit with 3. If a log's first record is the bad one, every
   run that reads the log fails, however old that record is, and an append-only log can't be mended.
5. **Long summaries take minutes on an ordinary log.** A `maximum` with a `max_age` of `1y`, for
   100,000 examples over a year of 260,000 records, took 157 s while other trials were running.
6. **An `ahead` that's longer than `max_age` gives an empty column,** and the run exits with 0. That's
   already an open question in NOTES.md.

## 2027-01-08, at e105ae3

This looked where the review above didn't. No cell or outcome broke a rule, and nothing was lost or
panicked. Two more kinds of input make a run far too slow, and one kind of reply isn't retried. The
code hasn't changed since that review, so its two bugs still stand.

### What was tried
The built program was run against a new service on real sockets:
- HTTPS, gzip and chunked replies, whole and cut short, and connections closed without notice.
  Redirects, repeated JSON names, bad UTF-8, and keys and cursors of 40,000 characters.
- Retry-After in several forms and statuses, and services with a steady limit on calls a second.
- Stray quotes, CRs and byte-order marks in CSV, near misses of RFC 3339, and the years 1 and 9999.
- Pipes as inputs and outputs, a closed or full standard output, a limit on file size, two runs at
  once, and a signal between the two saves.
- 100,000 keys, 5,000 columns, and logs of 260,000 records that are withdrawn, shuffled, late, sent
  again nightly, or all about one fact.

### Bugs
README.md's "Size" names the costs behind the first two, but its figures don't show these cases.

**1. Examples that share a few dates take minutes, for a handful of different cells.**
- Input: one log of 260,000 facts with different ids, which happen and are recorded two minutes apart
  from January 1. Fact i has the value i mod 13. There are 100,000 examples with the same key, whose
  `at` is a plain date, going round December 1 to 30. The column is an `average` with a `max_age`
  of `1y`.
- Right: a second or two. Unlike question 5 above, there are only 30 different cells, and one example
  for each date gives all of them in 0.8 s.
- Seen: 234 s. With a `max_age` of `90d` it took 35 s.

**2. A `latest` with a long `max_age` takes minutes if its facts are usually withdrawn.**
- Input: one log of 130,000 facts with different ids, such as open incidents, which happen and are
  recorded four minutes apart from January 1. Each is withdrawn a minute later. There are 100,000
  examples, spread evenly over the year, and one `latest` column with a `max_age` of `1y`.
- Right: a few seconds. With `7d`, the program saves the identical table in 3.4 s, and README.md says
  of `latest` that "a long `max_age` costs it little".
- Seen: 133 s, and 155 s with `400d`.

**3. A 429 or 503 isn't retried if its gzip body is damaged.** This is rare, and nothing wrong is saved.
- Input: the first call gets a 429 with `Retry-After: 5`, `Content-Encoding: gzip` and no length, and
  the connection closes after 20 bytes of the body. Later calls would succeed.
- Right: wait 5 s, try again and save the table. NOTES.md gives a call up to 5 tries if it's cut short
  or gets a 429 or 5xx. The same cut is retried if the body isn't compressed, or has a length.
- Seen: it exits with 3 at once, after one call. So does a 503, and so does a whole body of plain text
  that's labelled as gzip. A 500 or 502 is retried, but after 0.2 s, ignoring its Retry-After.

### For the owner to decide
None of these breaks a written rule, but each could hurt a user.

1. **The table and the outcomes can come from different runs, with no message.** Two backtests of
   100,000 different examples each were started together, with the same `--out` and `--outcomes`. Both
   always exited with 0, and in 15 of 50 trials one's table was left beside the other's outcomes.
   Ctrl-C or SIGTERM just after the table is saved does the same. README.md only warns of a failed
   save. Anyone who joins the files by line gets the wrong outcomes.
2. **A healthy service with a rate limit can fail the run.** It allows 10 calls in each second, takes
   10 to 100 ms over each, and answers the rest with 429 and `Retry-After: 1`. With 200 keys, 4 of 10
   runs exited with 3, and the others took 40 s. A call can lose all five tries to the program's own
   other calls, and there's no setting to make fewer at once.
3. **Times in nanoseconds can turn an `early` outcome into a `known` one.** A delay of 20 happens and
   is recorded at 09:00:00.123456789, and that's also its example's `at`. The outcome is `known,20`,
   and a `latest` column gives the fact before it. With 09:00:00.123456 for all three, it's `early`.
   That follows NOTES.md's rounding, but README.md's rule for `early` doesn't suggest it.
4. **`pending` also covers parcels that will never have an outcome.** An id of `7` is `pending` if the
   log has `007`, as when a spreadsheet has dropped the zeros. So is a parcel that was delivered three
   weeks before its example, with a `look_back` of `7d`. README.md says that pending rows tend to be
   the slow parcels. Should an id with no records be counted apart?
5. **An HTTPS service that gives no length may never work.** If it closes without TLS's
   `close_notify`, as Python's `http.server` does, a whole page is refused five times, and the run
   exits with 3. The same reply is accepted over HTTP.
6. **A service that cuts a search short gives a wrong cell,** as NOTES.md says. One that sent a backlog
   of 40 with a null `next`, and left out its correction to 140, gave a filled cell of 40.
