# What Was Known Then

Builds a table of past delivery predictions from two history services, giving each row only the
facts that had arrived by its own moment.

## Running it

    stet build
    python3 demo/services.py tmp/main demo/examples.csv demo/columns.json --out tmp/table.csv

The demo starts two small services, and runs the program with their addresses in `DEPOTS_URL` and
`DELIVERIES_URL`. For real services, set those yourself. It saves this table:

    parcel,at,depot,backlog,delay_7d
    p4,2027-01-04T09:00:00Z,north,40,10
    p5,2027-01-04T12:00:00Z,north,140,22.5
    p6,2027-01-06T09:00:00Z,north,,35
    p7,2027-01-04T09:00:00Z,south,,-4

North's backlog wasn't corrected to 140 until 11:00, so p4 still has 40. By p6 it's too old, so that
cell is *stale*. South's was taken at 06:00 but arrived at 15:00, so p7's is *missing*. It prints:

    column,filled,stale,missing
    backlog,2,1,1
    delay_7d,4,0,0

It exits with 1 if it can't write its output, 2 for bad input or settings, and 3 if a service fails.

**Examples** are CSV with headings. Under `at` goes an RFC 3339 timestamp, or a date, which means the
start of that day in UTC. Every field is copied to the table.

**Columns** are a JSON list, as in demo/columns.json. Each has all of these:

| Field | Meaning |
|-|-|
| `name` | its heading in the table |
| `service` | `depots` or `deliveries` |
| `series` | which of that service's series to read |
| `key` | the heading under which each example says what to look up |
| `summary` | `latest`, `average`, `minimum` or `maximum` |
| `max_age` | how old a fact may be at the row's moment and still be used, such as `90m` or `7d` |

## What a service has to provide

    GET /records?series=backlog&key=north&recorded_after=…&recorded_through=…&limit=1000&cursor=…

    {"records": [{"id": "monday", "happened_at": "2027-01-04T06:00:00Z",
                  "recorded_at": "2027-01-04T06:05:00Z", "value": 40}],
     "next": null}

- Each series and key has an append-only log, which is sent in the order that it was recorded. An
  unknown key has an empty one.
- `recorded_after` is exclusive and `recorded_through` is inclusive. Either may be left out.
- `next` is the following page's `cursor`, or null on the last page. Only the last may be empty.
- A later record with the same `id` corrects that fact's value or `happened_at`. A null value
  withdraws the fact.

## What's proved and what's tested

Proved of cells and rows, given that what was fetched is what the logs hold for the planned ranges:
- Nothing recorded after a row's moment can change a cell, nor can what's fetched for other examples
  (src/guarantees.stet).
- A cell's value comes from just the facts that stood at its moment, as last corrected, and were no
  older than `max_age`. It's empty exactly when there are none.
- The planned ranges cover all that each cell needs, and those of one log don't overlap.
- Every example yields exactly one row, in order, with its own fields and its own moment.

It's also proved that the table isn't saved until the fetching has succeeded.

Checked on every run: that a service's records are in order and in the range asked for, and that its
cursors don't repeat. A service is trusted to leave no record out, and not to backdate `recorded_at`.

Only tested: reading the two files, choosing each cell's log, paging and retrying, the summaries'
arithmetic, writing the CSV and the counts, and that a failure leaves the table whole or untouched.
The whole command is compared with a plain model, and run under simulated faults.

## Size
Everything is held in memory, and a cell takes time in proportion to the records in its window.
100,000 examples over 260,000 records took about a second. Ten times as many of each took 42 s and
600 MB.
