# What Was Known Then

Builds a table of past delivery predictions from two history services, giving each row only the
facts that had arrived by its own moment. For a backtest, it also gives each example its outcome.

## Running it

    stet build
    python3 demo/services.py tmp/main demo/examples.csv demo/columns.json --out tmp/table.csv

The demo starts two small services, and runs the program with their addresses in `DEPOTS_URL` and
`DELIVERIES_URL`. For real services, set those yourself. It saves this table:

    parcel,at,depot,backlog,delay_7d
    p4,2027-01-04T09:00:00Z,north,40,10
    p5,2027-01-04T12:00:00Z,north,140,22.5
    p6,2027-01-06T09:00:00Z,north,,35
    p7,2027-01-04T09:00:00Z,south,,-4

North's backlog wasn't corrected to 140 until 11:00, so p4 still has 40. By p6 it's too old, so that
cell is *stale*. South's was taken at 06:00 but arrived at 15:00, so p7's is *missing*. It prints:

    column,filled,stale,missing
    backlog,2,1,1
    delay_7d,4,0,0

It exits with 1 if it can't write its output, 2 for bad input or settings, and 3 if a service fails.

**Examples** are CSV with headings. Under `at` goes an RFC 3339 timestamp, or a date, which means the
start of that day in UTC. Every field is copied to the table. An example dated in the future gets a
row like any other, but **that row may change in a later run**, as more facts arrive.

**Columns** are a JSON list, as in demo/columns.json. Each has all of these, though `ahead` is
optional:

| Field | Meaning |
|-|-|
| `name` | its heading in the table |
| `service` | `depots` or `deliveries` |
| `series` | which of that service's series to read |
| `key` | the heading under which each example says what to look up |
| `summary` | `latest`, `average`, `minimum` or `maximum` |
| `max_age` | how old a fact may be at the target and still be used, such as `90m` or `7d` |
| `ahead` | how long after the row's moment the target is, written like `max_age`. It's zero if left out or null |

A column's *target* is its row's moment plus `ahead`, and it uses facts that happen up to and
including then. A fact's age counts from when it happened, or from when it was recorded if that was
earlier.

## Looking ahead

Depots record their rosters days in advance, and a parcel reaches its depot some six hours after the
prediction. So demo/roster.json has this column, beside a `staff_now` that has no `ahead`:

    {"name": "staff", "service": "depots", "series": "staff",
     "key": "depot", "summary": "latest", "max_age": "7d", "ahead": "6h"}

    python3 demo/services.py tmp/main demo/examples.csv demo/roster.json --out tmp/staff.csv

North's roster was recorded on January 1. On the 4th, it has 12 staff from 06:00, 8 from 14:00 and 4
from 22:00.

    parcel,at,depot,staff,staff_now
    p4,2027-01-04T09:00:00Z,north,8,12
    p5,2027-01-04T12:00:00Z,north,5,12
    p6,2027-01-06T09:00:00Z,north,4,4
    p7,2027-01-04T09:00:00Z,south,,

**A cell still only uses what had been recorded by its row's own moment.** The 14:00 shift was cut to
5 at 11:00. p5 knew that, but p4 didn't, so it has 8 even though its target is 15:00.

A roster ages from when it was recorded, so `max_age` has to cover the notice that it's given with,
and the shift itself. **A column whose `ahead` is longer than its `max_age` is always empty,** since
everything that's known is too old by its target.

**If `max_age` doesn't cover a roster's notice, `latest` can give a corrected shift that's already
over.** A shift ages from its last record, so a correction makes it fresh while the shifts after it
are too old to use. The cell then counts as filled, where it would otherwise have been stale.

## A backtest

    python3 demo/services.py tmp/main demo/examples.csv demo/columns.json --out tmp/table.csv \
      --backtest demo/backtest.json --outcomes tmp/outcomes.csv

Those two options go together. The table and its counts are the same as without them, and it also
saves one outcome row for each example, in order:

    parcel,at,depot,delay_set,delay_state,delay
    p4,2027-01-04T09:00:00Z,north,train,pending,
    p5,2027-01-04T12:00:00Z,north,train,withdrawn,
    p6,2027-01-06T09:00:00Z,north,test,known,20
    p7,2027-01-04T09:00:00Z,south,train,known,15

The split is at the start of January 6. p7's delay wasn't corrected to 50 until the 7th, so training
still has 15. p4 wasn't delivered until after the split, so it's *pending*. After the table's counts
and a blank line, it prints:

    set,known,pending,withdrawn,early,missing
    train,1,1,1,0,0
    test,1,0,0,0,0

**Pending rows tend to be the slow parcels,** as p4 is, **so dropping them flatters a predictor too.**
And **an outcome may change in a later run if its cutoff is in the future.**

**The plan** is a JSON object, as in demo/backtest.json, with exactly these fields:

| Field | Meaning |
|-|-|
| `name` | the outcome's heading, which also names the `_set` and `_state` headings |
| `service`, `series`, `key` | its log, as for a column |
| `id` | the heading under which each example gives its fact's id, which is matched exactly |
| `look_back` | how long before an example its fact may have been recorded, written like `max_age` |
| `split`, `as_of` | moments, written like `at`. `as_of` can't be before `split` |

An example before `split` is in `train`, and its *cutoff* is `split`. Any other is in `test`, and its
cutoff is `as_of`. Its records are those with its id that were recorded from `look_back` before its
moment through its cutoff, both ends included. Several examples may share an id. Its state is the
first of these that fits, and only `known` has a value:

| State | Meaning |
|-|-|
| `missing` | Its key or id is empty. |
| `early` | There was nothing left to predict. The last of its records to arrive by its own moment has a value, and had happened by then. |
| `withdrawn` | Its last record has a null value. |
| `known` | Its last record had happened by the cutoff, and that record's value is the outcome. |
| `pending` | Anything else, such as having no records. |

Nothing is saved until all the fetching has succeeded, and the table is saved first. If the outcomes
then can't be saved, it says so and exits with 1, and **any earlier outcomes stay beside the new
table.**

Backtests with the same `--out` and `--outcomes` take turns to save, so once they've ended, both
files come from the one that saved last. Ctrl-C or SIGTERM stops a backtest at once until it starts
saving. From then on it's ignored until both files are saved. **A power cut or SIGKILL may still
leave the new table beside earlier outcomes,** and on a disk that has no locks, so may another run.

## What a service has to provide

    GET /records?series=backlog&key=north&recorded_after=…&recorded_through=…&limit=1000&cursor=…

    {"records": [{"id": "monday", "happened_at": "2027-01-04T06:00:00Z",
                  "recorded_at": "2027-01-04T06:05:00Z", "value": 40}],
     "next": null}

- Each series and key has an append-only log, which is sent in the order that it was recorded. An
  unknown key has an empty one.
- `recorded_after` is exclusive and `recorded_through` is inclusive. Either may be left out.
- `next` is the following page's `cursor`, or null on the last page. Only the last may be empty. A
  page with no `next` fails the run.
- A later record with the same `id` corrects that fact's value or `happened_at`. A null value
  withdraws the fact.

## How a log is fetched
The ranges that a log's cells and outcomes need are merged, and one search runs from the start of the
earliest to the end of the latest. Whenever a page ends in a gap between two ranges, a new search
starts at the next range. So nearby examples share calls, and the rest of a long gap is skipped. One
more call gets the log's first record, to tell stale cells from missing ones.

Whatever the page size, a log takes at most two calls more than reading it straight through, and a
lone range at most one more than searching for it alone. NOTES.md has the exact rule.

**A rate limit only slows a run down, as long as it lets some of the run's calls through.** A call
that gets a 429 waits as its Retry-After says, and is made again for as long as the run's other calls
are getting through. If none gets through for five tries, the run fails, whoever is using the limit
up. That can happen if a limit's period is longer than its Retry-After admits, or if it counts the
calls that it refuses. A 503 isn't a rate limit, so a call that gets five of them fails the run.

Records from between ranges change no cell or outcome, but every page is checked in full. So **a
record that can't be read fails the run even if it lies between ranges,** where nothing needs it.

## What's proved and what's tested

### Proved
The proofs start from the columns, plan, examples and records as the program has read them. Most of
that reading is only tested, as listed below. So is that a run succeeds at all.

The first two lists assume that the services keep to the API above, as src/api.stet states it: each
log is in order, and no page skips or repeats a record. If a row's moment or a cutoff is in the
future, a log that grows during the run may not meet this.

**The table**
- Each saved cell is what reading its whole log would give, though only parts of the log are fetched.
  No record that it needs is skipped or used twice, wherever pages end.
- Nothing that's recorded after a row's moment changes the row, whatever a column's `ahead`.
- A row is the same whatever other examples there are, and with or without a backtest. A cell is the
  same whatever other columns there are, and however far those look ahead.
- A cell uses just the facts that had arrived by its row's moment, as last corrected by then, and
  not if withdrawn. At its target, they must have happened and be no older than `max_age`.
- A cell is empty exactly when there are no such facts. It's then stale if a record that's too old at
  its target had arrived by its row's moment, and otherwise missing.
- `minimum` and `maximum` are the least and greatest of those facts' values. `latest` is the last of
  them to happen, and a tie goes to the later record. `average` is their floating-point sum over
  their number, with no bound proved on its rounding.
- With an `ahead` of zero, a cell looks only at the `max_age` up to its row's moment. That such a run
  makes the same calls as one with no `ahead` is only tested.

**The outcomes**
- Each saved outcome row has the set, state and value that the rules under "A backtest" give.
- An outcome row is the same whatever columns and other examples there are, and whatever is recorded
  after its cutoff.
- A known outcome is the value of a record with the example's id, which had both happened and arrived
  by the cutoff. At the example's own moment, that record had yet to happen or yet to arrive.
  **The value may still have been on record by then,** if it was recorded ahead of time, or in an
  earlier record from before `look_back`.

**Whatever the services send**

Each of these is proved of the step that does it:
- There are as many examples as the file has rows, and each one's moment, keys and id come from its
  fields under the right headings.
- Every example yields exactly one row, in order, with its own fields. The CSV has just the headings
  and those rows, and a cell's text is empty exactly when it has no value. The same goes for the
  outcome rows, whose value is empty exactly when it isn't known.
- The ranges of time that are planned for a log cover all that its cells and outcomes need, and don't
  overlap.
- Apart from the call for a log's first record, each search starts and ends in a planned range. Its
  next page is only asked for if the last one ended in such a range.
- Neither file is saved until the fetching has succeeded. A log's fetch fails if one of its calls
  fails for good, or a page can't be read. Which replies count as failures is only tested.
- The outcomes are only saved once the table has been, and no counts are printed until all is saved.
- The counts are taken from the rows that were saved, and count each of a column's cells once, and
  each outcome row once.

### Checked on every run
Each page has a `next`, and only the last is empty. A service's records are in order and in the
range asked for, a search's cursors don't repeat, and a log doesn't begin after a record that it
sent. That goes for records between ranges too. A service is trusted to leave no record out, not to
backdate `recorded_at`, and to have kept to its order in the pages that are skipped.

### Only tested
- The limit on a log's calls. It's compared with every way to group the ranges of small logs, for
  many page sizes, and test/shared_calls.py counts the calls for a year of history.
- Turning a search into a URL, unzipping a reply, turning its JSON into records, rounding their
  times, retrying, and which address each service has.
- That a rate limit changes only how long a run takes. Limits, delays and errors are drawn at random.
- Reading the inputs: the column definitions, a backtest's plan, the text and order of the examples'
  fields, and what moment a timestamp means. Refusing headings or files that clash.
- How a number, a set and a state are written, which of a line's counts is which, the messages and
  the exit codes. Which file each output is saved to.
- That a kill, a power cut or a failing disk leaves each file whole or untouched.
- That a table and its outcomes come from one run. Backtests are interleaved in simulation, and
  signaled throughout a run, and test/same_outputs.py does both on a real disk.

The whole command, with and without a backtest, is compared with a plain model, on several series,
key headings, time zones and values of `ahead`, and on records a microsecond or a nanosecond from
either end of a window or from a target. It's also run across a leap second, under simulated faults,
and on real sockets.

## Size
Everything is held in memory. 100,000 examples over 260,000 records took about a second. Ten times
as many of each took 9 s and 850 MB. A backtest of 100,000 examples on 262,800 records took 264
calls and 1.5 s, and ten such logs took 6 s and 1.5 GB. An outcome's range runs to its cutoff, so
one early example has its log read all the way to `split`. A million examples with eight columns on
200 year-long rosters took about 4 s and 870 MB.

With a `max_age` of 90m, 20,000 examples on 20 hourly logs take 200 calls, or about a second at
20 ms a call. Ranges that are more than a page apart still take a call each, one after another, and
each call brings a full page. Records from between ranges are dropped as they arrive.

An `average`, `minimum` or `maximum` takes time in proportion to the records in its window:
100,000 examples averaging 90 days of one log of 260,000 records took 24 s. Examples with the same
moment and key share their cell, so 100,000 on 30 dates, averaging a year of that log, take about a
second.

A long `max_age` costs a `latest` little, however many facts have been withdrawn or corrected:
100,000 examples on a year of 130,000 withdrawn facts take about a second. It does pass over the
facts that are on record but have yet to happen, so a roster that's given months ahead is slower.
