#!/bin/sh
set -e
# Runs the built program on README.md's examples, over real sockets.
demo="$(dirname "$0")/../demo"
python3 "$demo/services.py" "$PROGRAM" "$demo/examples.csv" "$demo/columns.json" --out table.csv > counts.csv

diff - table.csv <<END
parcel,at,depot,backlog,delay_7d
p4,2027-01-04T09:00:00Z,north,40,10
p5,2027-01-04T12:00:00Z,north,140,22.5
p6,2027-01-06T09:00:00Z,north,,35
p7,2027-01-04T09:00:00Z,south,,-4
END

diff - counts.csv <<END
column,filled,stale,missing
backlog,2,1,1
delay_7d,4,0,0
END

python3 "$demo/services.py" "$PROGRAM" "$demo/examples.csv" "$demo/columns.json" --out same_table.csv \
  --backtest "$demo/backtest.json" --outcomes outcomes.csv > all_counts.csv

diff table.csv same_table.csv
diff - outcomes.csv <<END
parcel,at,depot,delay_set,delay_state,delay
p4,2027-01-04T09:00:00Z,north,train,pending,
p5,2027-01-04T12:00:00Z,north,train,withdrawn,
p6,2027-01-06T09:00:00Z,north,test,known,20
p7,2027-01-04T09:00:00Z,south,train,known,15
END

diff - all_counts.csv <<END
$(cat counts.csv)

set,known,pending,withdrawn,early,missing
train,1,1,1,0,0
test,1,0,0,0,0
END

python3 "$demo/services.py" "$PROGRAM" "$demo/examples.csv" "$demo/roster.json" --out staff.csv > /dev/null

diff - staff.csv <<END
parcel,at,depot,staff,staff_now
p4,2027-01-04T09:00:00Z,north,8,12
p5,2027-01-04T12:00:00Z,north,5,12
p6,2027-01-06T09:00:00Z,north,4,4
p7,2027-01-04T09:00:00Z,south,,
END
