# What Was Known Then

This command builds a table for training or testing a delivery-time predictor. You give it dated
examples, and say which columns you want, such as a depot's latest backlog or its average delay over
a week. It fetches the facts from two history services, one for depots and one for deliveries.

Facts often arrive late, or are corrected afterward, and a predictor looks better than it is if that
later knowledge leaks into its examples. So each row gets only what had been recorded by its own
moment. For a backtest, the command also saves what became of each example.

Read [Limits and warnings](#limits-and-warnings) before you rely on a table.

## A first run

The demo has four parcels in demo/examples.csv, each with the moment of its prediction:

    parcel,at,depot
    p4,2027-01-04T09:00:00Z,north
    p5,2027-01-04T12:00:00Z,north
    p6,2027-01-06T09:00:00Z,north
    p7,2027-01-04T09:00:00Z,south

It asks for two columns in demo/columns.json:

    [
      {"name": "backlog", "service": "depots", "series": "backlog",
       "key": "depot", "summary": "latest", "max_age": "12h"},
      {"name": "delay_7d", "service": "deliveries", "series": "delay_minutes",
       "key": "depot", "summary": "average", "max_age": "7d"}
    ]

Its two services hold the records in demo/depots.csv and demo/deliveries.csv, of which these are the
ones that matter here. A later record with the same id corrects a fact, and one with no value
withdraws it.

    series,key,id,happened_at,recorded_at,value
    backlog,north,monday,2027-01-04T06:00:00Z,2027-01-04T06:05:00Z,40
    backlog,north,monday,2027-01-04T06:00:00Z,2027-01-04T11:00:00Z,140
    backlog,south,monday,2027-01-04T06:00:00Z,2027-01-04T15:00:00Z,25
    delay_minutes,north,p1,2027-01-02T10:00:00Z,2027-01-02T10:01:00Z,10
    delay_minutes,north,p2,2027-01-03T16:00:00Z,2027-01-04T10:00:00Z,35
    delay_minutes,north,p1,2027-01-02T10:00:00Z,2027-01-05T08:00:00Z,
    delay_minutes,south,p3,2027-01-03T12:00:00Z,2027-01-03T12:02:00Z,-4

Build the program and run it from the project's folder. You need Stet, and Python 3.10 or later for
the demo.

    stet build
    python3 demo/services.py tmp/main demo/examples.csv demo/columns.json --out tmp/table.csv

It saves this table in tmp/table.csv:

    parcel,at,depot,backlog,delay_7d
    p4,2027-01-04T09:00:00Z,north,40,10
    p5,2027-01-04T12:00:00Z,north,140,22.5
    p6,2027-01-06T09:00:00Z,north,,35
    p7,2027-01-04T09:00:00Z,south,,-4

North's backlog wasn't corrected to 140 until 11:00, so p4 still has 40. By p6 it's too old, so that
cell is *stale*. South's was taken at 06:00 but arrived at 15:00, so p7's is *missing*. The command
prints how many cells there are of each kind:

    column,filled,stale,missing
    backlog,2,1,1
    delay_7d,4,0,0

demo/services.py only starts the two services, and runs the rest of its command line with their
addresses in `DEPOTS_URL` and `DELIVERIES_URL`. For real services, set those two variables yourself,
and run `tmp/main EXAMPLES COLUMNS --out TABLE`. It exits with 1 if it can't write its output, 2 for
bad input or settings, and 3 if a service fails.

## The inputs

**Examples** are CSV with headings. Under `at` goes an RFC 3339 timestamp, or a date, which means the
start of that day in UTC. Every field is copied to the table.

**Columns** are a JSON list, as in demo/columns.json. Each has all of these, though `ahead` is
optional:

| Field | Meaning |
|-|-|
| `name` | its heading in the table |
| `service` | `depots` or `deliveries` |
| `series` | which of that service's series to read |
| `key` | the heading under which each example says what to look up |
| `summary` | `latest`, `average`, `minimum` or `maximum` |
| `max_age` | how old a fact may be at the target and still be used, such as `90m` or `7d` |
| `ahead` | how long after the row's moment the target is, written like `max_age`. It's zero if left out or null |

A column's *target* is its row's moment plus `ahead`, and it uses facts that happen up to and
including then. A fact's age counts from when it happened, or from when it was recorded if that was
earlier.

## Looking ahead

Depots record their rosters days in advance, and a parcel reaches its depot some six hours after the
prediction. So demo/roster.json has this column, beside a `staff_now` that has no `ahead`:

    {"name": "staff", "service": "depots", "series": "staff",
     "key": "depot", "summary": "latest", "max_age": "7d", "ahead": "6h"}

Run it like this:

    python3 demo/services.py tmp/main demo/examples.csv demo/roster.json --out tmp/staff.csv

North's roster was recorded on January 1. On the 4th, it has 12 staff from 06:00, 8 from 14:00 and 4
from 22:00, which gives this table:

    parcel,at,depot,staff,staff_now
    p4,2027-01-04T09:00:00Z,north,8,12
    p5,2027-01-04T12:00:00Z,north,5,12
    p6,2027-01-06T09:00:00Z,north,4,4
    p7,2027-01-04T09:00:00Z,south,,

**A cell still only uses what had been recorded by its row's own moment.** The 14:00 shift was cut to
5 at 11:00. p5 knew that, but p4 didn't, so it has 8 even though its target is 15:00.

A roster ages from when it was recorded, so `max_age` has to cover the notice that it's given with,
and the shift itself.

## A backtest

A backtest also finds each example's *outcome*, which is the fact that it was meant to predict. Its
plan says where to look, and when training ends. This one is demo/backtest.json:

    {"name": "delay", "service": "deliveries", "series": "delay_minutes", "key": "depot",
     "id": "parcel", "look_back": "7d", "split": "2027-01-06", "as_of": "2027-01-08"}

Give it with `--backtest`, and say where to save the outcomes with `--outcomes`:

    python3 demo/services.py tmp/main demo/examples.csv demo/columns.json --out tmp/table.csv \
      --backtest demo/backtest.json --outcomes tmp/outcomes.csv

Those two options go together. The table and its counts are the same as without them, and it also
saves one outcome row for each example, in order:

    parcel,at,depot,delay_set,delay_state,delay
    p4,2027-01-04T09:00:00Z,north,train,pending,
    p5,2027-01-04T12:00:00Z,north,train,withdrawn,
    p6,2027-01-06T09:00:00Z,north,test,known,20
    p7,2027-01-04T09:00:00Z,south,train,known,15

The split is at the start of January 6. p7's delay wasn't corrected to 50 until the 7th, so training
still has 15. p4 wasn't delivered until after the split, so it's *pending*. After the table's counts
and a blank line, it prints:

    set,known,pending,withdrawn,early,missing
    train,1,1,1,0,0
    test,1,0,0,0,0

**The plan** is a JSON object with exactly these fields:

| Field | Meaning |
|-|-|
| `name` | the outcome's heading, which also names the `_set` and `_state` headings |
| `service`, `series`, `key` | its log, as for a column |
| `id` | the heading under which each example gives its fact's id, which is matched exactly |
| `look_back` | how long before an example its fact may have been recorded, written like `max_age` |
| `split`, `as_of` | moments, written like `at`. `as_of` can't be before `split` |

An example before `split` is in `train`, and its *cutoff* is `split`. Any other is in `test`, and its
cutoff is `as_of`. Its records are those with its id that were recorded from `look_back` before its
moment through its cutoff, both ends included. Several examples may share an id. Its state is the
first of these that fits, and only `known` has a value:

| State | Meaning |
|-|-|
| `missing` | Its key or id is empty. |
| `early` | There was nothing left to predict. The last of its records to arrive by its own moment has a value, and had happened by then. |
| `withdrawn` | Its last record has a null value. |
| `known` | Its last record had happened by the cutoff, and that record's value is the outcome. |
| `pending` | Anything else, such as having no records. |

Nothing is saved until all the fetching has succeeded, and the table is saved first. Backtests with
the same `--out` and `--outcomes` take turns to save, so once they've ended, both files come from the
one that saved last. Ctrl-C or SIGTERM stops a backtest at once until it starts saving. From then on
it's ignored until both files are saved.

## Limits and warnings

### Cells
- An example dated in the future gets a row like any other, but **that row may change in a later
  run,** as more facts arrive.
- **A column whose `ahead` is longer than its `max_age` is always empty,** since everything that's
  known is too old by its target.
- **If `max_age` doesn't cover a roster's notice, `latest` can give a corrected shift that's already
  over.** A shift ages from its last record, so a correction makes it fresh while the shifts after it
  are too old to use. The cell then counts as filled, where it would otherwise have been stale.

### Outcomes
- **Pending rows tend to be the slow parcels,** as p4 is, **so dropping them flatters a predictor
  too.**
- **`pending` also covers an id that the log never had.** If a spreadsheet has turned `007` into `7`,
  that parcel stays pending for good.
- **An outcome may change in a later run if its cutoff is in the future.**
- **A `look_back` that's too short can make an `early` outcome `known`.** If a delay was recorded nine
  days before its example, and again unchanged the day after it, a `look_back` of `7d` sees only the
  second record. A column can meanwhile show that same delay.
- **A column with `ahead` can show an example its own outcome,** if it reads the same log. A delay
  that's recorded before the example, and happens between it and the column's target, can be both
  its cell and its `known` outcome.
- **Times are compared to the microsecond, and finer ones can make an `early` outcome `known`.** A
  record from 09:00:00.123456789 counts as arriving just after an example with that same time.

### Saved files
- If the table is saved and the outcomes then can't be, the command says so and exits with 1, and
  **any earlier outcomes stay beside the new table.**
- **A power cut or SIGKILL may also leave the new table beside earlier outcomes,** and on a disk that
  has no locks, so may another run.

### Services
- **A record that a service leaves out gives a wrong or empty cell, with no warning,** since a reply
  has no total to check.
- **A record that can't be read fails the run even if nothing needs it,** since every page that's
  fetched is checked in full. A value beyond ±1e100 counts as unreadable.
- **An unreadable first record fails every run on its log,** however old it is, since each run asks
  for it.
- **An HTTPS reply with no length and no `close_notify` is refused,** since it may have been cut
  short. So is a page of over 16 MiB, before or after it's unzipped.
- **A rate limit only slows a run down, as long as it lets some of the run's calls through.** A call
  that gets a 429 waits as its Retry-After says, and is made again for as long as the run's other
  calls are getting through. If none gets through for five tries, the run fails, whoever is using the
  limit up. That can happen if a limit's period is longer than its Retry-After admits, or if it counts
  the calls that it refuses.
- **A 503 isn't a rate limit,** so a call that gets five of them fails the run.

### Size
Everything is held in memory. These figures are for services that answer at once.

| Run | Time | Memory |
|-|-|-|
| 100,000 examples on 260,000 records | 1 to 2 s | 140 MB |
| A million examples on 2.6 million records | 10 to 15 s | 850 MB |
| A backtest of that size | about 10 s | 1.5 GB |

A log's pages are fetched one after another, at up to 1,000 records a call, so a slow service adds
its delay for each page. An outcome's range runs to its cutoff, so one early example has its log read
all the way to `split`.

Three kinds of column take much longer. Each figure is for 100,000 examples at different moments,
since examples with the same moment and key share a cell.
- An `average`, `minimum` or `maximum` takes time in proportion to the records in its window.
  Averaging 90 days of a log with 260,000 records a year takes about 20 s.
- **An `average` is slow on a history that was imported all at once,** even with a short `max_age`.
  In the week after 260,000 facts were imported, a `7d` average takes a minute or two.
- A `latest` is slower on a roster that's given months ahead. A year of hourly shifts that were all
  recorded at its start takes about 4 s a column.

## What a service has to provide

Both services answer this call, and take no credentials:

    GET /records?series=backlog&key=north&recorded_after=…&recorded_through=…&limit=1000&cursor=…

    {"records": [{"id": "monday", "happened_at": "2027-01-04T06:00:00Z",
                  "recorded_at": "2027-01-04T06:05:00Z", "value": 40}],
     "next": null}

- Each series and key has an append-only log, which is sent in the order that it was recorded. An
  unknown key has an empty one.
- `recorded_after` is exclusive and `recorded_through` is inclusive. Either may be left out.
- `next` is the following page's `cursor`, or null on the last page. Only the last may be empty. A
  page with no `next` fails the run.
- A later record with the same `id` corrects that fact's value or `happened_at`. A null value
  withdraws the fact.

## How a log is fetched
Each cell or outcome needs a *range* of time from one log. A log's ranges are merged, and one search
runs from the start of the earliest to the end of the latest. Whenever a page ends in a gap between
two ranges, a new search starts at the next range. So nearby examples share calls, and the rest of a
long gap is skipped. Records from between ranges change no cell or outcome. One more call gets the
log's first record, to tell stale cells from missing ones.

Whatever the page size, a log takes at most two calls more than reading it straight through, and a
lone range at most one more than searching for it alone. NOTES.md has the exact rule.

## What's proved and what's tested

What's proved holds for every input, and `stet prove` checks the proofs. What's only tested has held
for the inputs that `stet test --scripts` tries.

### Proved
The proofs start from the columns, plan, examples and records as the program has read them. Most of
that reading is only tested, as listed below. So is that a run succeeds at all.

The first two lists assume that the services keep to the API above, as src/api.stet states it: each
log is in order, and no page skips or repeats a record. If a row's moment or a cutoff is in the
future, a log that grows during the run may not meet this.

**The table**
- Each saved cell is what reading its whole log would give, though only parts of the log are fetched.
  No record that it needs is skipped or used twice, wherever pages end.
- Nothing that's recorded after a row's moment changes the row, whatever a column's `ahead`.
- A row is the same whatever other examples there are, and with or without a backtest. A cell is the
  same whatever other columns there are, and however far those look ahead.
- A cell uses just the facts that had arrived by its row's moment, as last corrected by then, and
  not if withdrawn. At its target, they must have happened and be no older than `max_age`.
- A cell is empty exactly when there are no such facts. It's then stale if a record that's too old at
  its target had arrived by its row's moment, and otherwise missing.
- `minimum` and `maximum` are the least and greatest of those facts' values. `latest` is the last of
  them to happen, and a tie goes to the later record. `average` is their floating-point sum over
  their number, with no bound proved on its rounding.
- With an `ahead` of zero, a cell looks only at the `max_age` up to its row's moment. That such a run
  makes the same calls as one with no `ahead` is only tested.

**The outcomes**
- Each saved outcome row has the set, state and value that the rules under "A backtest" give.
- An outcome row is the same whatever columns and other examples there are, and whatever is recorded
  after its cutoff.
- A known outcome is the value of a record with the example's id, which had both happened and arrived
  by the cutoff. At the example's own moment, that record had yet to happen or yet to arrive.
  **The value may still have been on record by then,** if it was recorded ahead of time, or in an
  earlier record from before `look_back`.

**Whatever the services send**

Each of these is proved of the step that does it:
- There are as many examples as the file has rows, and each one's moment, keys and id come from its
  fields under the right headings.
- Every example yields exactly one row, in order, with its own fields. The CSV has just the headings
  and those rows, and a cell's text is empty exactly when it has no value. The same goes for the
  outcome rows, whose value is empty exactly when it isn't known.
- The ranges of time that are planned for a log cover all that its cells and outcomes need, and don't
  overlap.
- Apart from the call for a log's first record, each search starts and ends in a planned range. Its
  next page is only asked for if the last one ended in such a range.
- Neither file is saved until the fetching has succeeded. A log's fetch fails if one of its calls
  fails for good, or a page can't be read. Which replies count as failures is only tested.
- The outcomes are only saved once the table has been, and no counts are printed until all is saved.
- The counts are taken from the rows that were saved, and count each of a column's cells once, and
  each outcome row once.

### Checked on every run
Each page has a `next`, and only the last is empty. A service's records are in order and in the
range asked for, a search's cursors don't repeat, and a log doesn't begin after a record that it
sent. That goes for records between ranges too. A service is trusted to leave no record out, not to
backdate `recorded_at`, and to have kept to its order in the pages that are skipped.

### Only tested
- The limit on a log's calls is compared with every way to group the ranges of small logs, for many
  page sizes. test/shared_calls.py also counts the calls for a year of history.
- Talking to a service is only tested. That covers which address it has, turning a search into a URL,
  retrying, unzipping a reply, turning its JSON into records, and rounding their times.
- A rate limit that lets calls through changes only how long a run takes. The tests draw limits on
  the calls in each second, and try one with a longer period.
- Reading the inputs is only tested. That covers the column definitions, a backtest's plan, the text
  and order of the examples' fields, what moment a timestamp means, and refusing headings or files
  that clash.
- So are the messages and exit codes, how a number, a set and a state are written, which of a line's
  counts is which, and which file each output is saved to.
- A kill, a power cut or a failing disk leaves each file whole or untouched, in simulation.
- A table and its outcomes come from one run. Backtests are interleaved in simulation, and signaled
  throughout a run, and test/same_outputs.py does both on a real disk.

The whole command, with and without a backtest, is compared with a plain model, on several series,
key headings, time zones and values of `ahead`, and on records a microsecond or a nanosecond from
either end of a window or from a target. It's also run across a leap second, under simulated faults,
and on real sockets.
