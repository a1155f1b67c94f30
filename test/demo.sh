#!/bin/sh
set -e
# Runs the built program on README.md's example, over real sockets.
demo="$(dirname "$0")/../demo"
python3 "$demo/services.py" "$PROGRAM" "$demo/examples.csv" "$demo/columns.json" --out table.csv > counts.csv

diff - table.csv <<END
parcel,at,depot,backlog,delay_7d
p4,2027-01-04T09:00:00Z,north,40,10
p5,2027-01-04T12:00:00Z,north,140,22.5
p6,2027-01-06T09:00:00Z,north,,35
p7,2027-01-04T09:00:00Z,south,,-4
END

diff - counts.csv <<END
column,filled,stale,missing
backlog,2,1,1
delay_7d,4,0,0
END
