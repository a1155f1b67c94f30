# What Was Known Then

Builds a table of past delivery predictions from two history services, giving each row only the
facts that had arrived by its own moment.

## Running it

    stet build
    python3 demo/services.py tmp/main demo/examples.csv demo/columns.json --out tmp/table.csv

The demo starts two small services, and runs the program with their addresses in `DEPOTS_URL` and
`DELIVERIES_URL`. For real services, set those yourself. It saves this table:

    parcel,at,depot,backlog,delay_7d
    p4,2027-01-04T09:00:00Z,north,40,10
    p5,2027-01-04T12:00:00Z,north,140,22.5
    p6,2027-01-06T09:00:00Z,north,,35
    p7,2027-01-04T09:00:00Z,south,,-4

North's backlog wasn't corrected to 140 until 11:00, so p4 still has 40. By p6 it's too old, so that
cell is *stale*. South's was taken at 06:00 but arrived at 15:00, so p7's is *missing*. It prints:

    column,filled,stale,missing
    backlog,2,1,1
    delay_7d,4,0,0

It exits with 1 if it can't write its output, 2 for bad input or settings, and 3 if a service fails.

**Examples** are CSV with headings. Under `at` goes an RFC 3339 timestamp, or a date, which means the
start of that day in UTC. Every field is copied to the table. An example dated in the future gets a
row like any other, but **that row may change in a later run**, as more facts arrive.

**Columns** are a JSON list, as in demo/columns.json. Each has all of these:

| Field | Meaning |
|-|-|
| `name` | its heading in the table |
| `service` | `depots` or `deliveries` |
| `series` | which of that service's series to read |
| `key` | the heading under which each example says what to look up |
| `summary` | `latest`, `average`, `minimum` or `maximum` |
| `max_age` | how old a fact may be at the row's moment and still be used, such as `90m` or `7d` |

A fact's age counts from when it happened, or from when it was recorded if that was earlier.

## What a service has to provide

    GET /records?series=backlog&key=north&recorded_after=…&recorded_through=…&limit=1000&cursor=…

    {"records": [{"id": "monday", "happened_at": "2027-01-04T06:00:00Z",
                  "recorded_at": "2027-01-04T06:05:00Z", "value": 40}],
     "next": null}

- Each series and key has an append-only log, which is sent in the order that it was recorded. An
  unknown key has an empty one.
- `recorded_after` is exclusive and `recorded_through` is inclusive. Either may be left out.
- `next` is the following page's `cursor`, or null on the last page. Only the last may be empty. A
  page with no `next` fails the run.
- A later record with the same `id` corrects that fact's value or `happened_at`. A null value
  withdraws the fact.

## How a log is fetched
The ranges that a log's cells need are merged, and one search runs from the start of the earliest to
the end of the latest. Whenever a page ends in a gap between two ranges, a new search starts at the
next range. So nearby examples share calls, and the rest of a long gap is skipped. One more call
gets the log's first record, to tell stale cells from missing ones.

Whatever the page size, a log takes at most two calls more than reading it straight through, and a
lone range at most one more than searching for it alone. NOTES.md has the exact rule.

Records from between ranges change no cell, but every page is checked in full. So **a record that
can't be read fails the run even if it lies between ranges,** where no cell needs it.

## What's proved and what's tested

### Proved
The proofs about the saved rows assume that the services keep to that API, as src/api.stet states
it: all of a run's pages agree with one set of ordered logs, and none skips or repeats a record. A
log that grows while it's being fetched, before its latest range has ended, may not meet this. Given
that:
- Each saved cell is what the whole log of its column's service and series, and its example's key,
  gives at its row's moment. That covers planning, paging and building the rows (`run` in
  src/main.stet).
- A log's fetch keeps just the records in its ranges, each once and in order, wherever pages end.
- Two runs give an example the same row, whatever other examples they have, and whatever was
  recorded after its moment (src/guarantees.stet).
- A cell's value comes from just the facts that stood at its moment, as last corrected, and were no
  older than `max_age`. It's empty exactly when there are none, and is then stale exactly when a
  record that's too old had arrived.
- `minimum` and `maximum` are the least and greatest of those values. `latest` is the last fact to
  happen, and a tie goes to the later record. `average` is their floating-point sum over their
  number, with no bound proved on its rounding.

Each of these is proved of the step that does it, whatever the services send:
- There are as many examples as the file has rows, and each one's moment and keys come from its
  fields under the right headings.
- Every example yields exactly one row, in order, with its own fields. The CSV has just the headings
  and those rows, and a cell's text is empty exactly when it has no value.
- The planned ranges cover all that each cell needs, and those of one log don't overlap.
- Apart from the call for a log's first record, each search starts and ends in a planned range. Its
  next page is only asked for if the last one ended in such a range.
- The table isn't saved until the fetching has succeeded, and a log's fetch doesn't succeed if one
  of its pages was refused or couldn't be had.
- The counts are taken from the rows that were saved, and count each of a column's cells once.

No proof says that a run succeeds. The tests show that.

### Checked on every run
Each page has a `next`, and only the last is empty. A service's records are in order and in the
range asked for, a search's cursors don't repeat, and a log doesn't begin after a record that it
sent. That goes for records between ranges too. A service is trusted to leave no record out, not to
backdate `recorded_at`, and to have kept to its order in the pages that are skipped.

### Only tested
- The limit on a log's calls. It's compared with every way to group the ranges of small logs, for
  many page sizes, and test/shared_calls.py counts the calls for a year of history.
- Turning a search into a URL, turning a reply's JSON into records, rounding their times, retrying,
  and which address each service has.
- Reading the two files: the column definitions, the text and order of the examples' fields, and
  what moment a timestamp means.
- How a number is written, the order of a line's three counts, the messages and the exit codes.
- That a kill, a power cut or a failing disk leaves the table whole or untouched.

The whole command is compared with a plain model, on several series, key headings and time zones,
and on records a microsecond or a nanosecond from either end of a window. It's also run across
a leap second, under simulated faults, and on real sockets.

## Size
Everything is held in memory. 100,000 examples over 260,000 records took about a second. Ten times
as many of each took 35 s and 630 MB.

With a `max_age` of 90m, 20,000 examples on 20 hourly logs take 200 calls, or about a second at
20 ms a call. Ranges that are more than a page apart still take a call each, one after another, and
each call brings a full page. Records from between ranges are dropped as they arrive.

An `average`, `minimum` or `maximum` takes time in proportion to the records in its window:
100,000 examples averaging 90 days of one log of 260,000 records took 24 s. A `latest` only passes
over those that are newer than its answer but can't be used, such as withdrawn ones, so a long
`max_age` costs it little.
