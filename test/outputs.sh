#!/bin/sh
set -e
# Checks a backtest's outputs against real links, and paths that can't be saved.
demo="$(dirname "$0")/../demo"
cat "$demo/backtest.json" > plan.json

# Takes the exit code, a part of the message, and the two outputs.
expect() {
  rm -f table.csv
  code=0
  python3 "$demo/services.py" "$PROGRAM" "$demo/examples.csv" "$demo/columns.json" \
    --backtest plan.json --out "$3" --outcomes "$4" > counts.csv 2> message.txt || code=$?
  if [ "$code" != "$1" ] || [ -s counts.csv ] || ! grep -q -e "$2" message.txt; then
    echo "--out $3 --outcomes $4 exited with $code: $(cat message.txt)"
    exit 1
  fi
}

ln -s table.csv to_table
ln -s to_table to_link
ln -s . here
for name in to_table to_link here/table.csv "$PWD/table.csv"; do
  expect 2 "overwrite the table" table.csv "$name"
  expect 2 "overwrite the table" "$name" table.csv
  test ! -e table.csv
done

ln -s plan.json to_plan
ln plan.json same_plan
for name in to_plan same_plan; do
  expect 2 "--outcomes would overwrite it" table.csv "$name"
done

ln -s loop loop
ln -s nowhere/outcomes.csv to_nowhere
mkdir folder
for name in loop to_nowhere folder nowhere/../outcomes.csv; do
  expect 1 "the table was saved" table.csv "$name"
  test -s table.csv
done

# A table that can't be looked up is bad input, though such outcomes are only a failed save.
expect 2 "loop" loop outcomes.csv

# The outcomes are saved where a link leads, whether or not they're there yet.
ln -s folder/outcomes.csv to_outcomes
for _ in new old; do
  python3 "$demo/services.py" "$PROGRAM" "$demo/examples.csv" "$demo/columns.json" \
    --backtest plan.json --out table.csv --outcomes to_outcomes > counts.csv
  test -L to_outcomes
  test -s folder/outcomes.csv
done
