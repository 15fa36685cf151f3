#!/bin/sh
# Has the built program, $PROGRAM, write the demo's account to a device that's always full.
set -eu

if [ ! -w /dev/full ]; then
  echo 'there is no /dev/full' > "$SKIP_FILE"
  exit 0
fi

demo=$(dirname "$0")/../demo
for format in '' --json; do
  code=0
  "$PROGRAM" "$demo/quote.json" "$demo/features.csv" "$demo/finds.csv" $format \
    > /dev/full 2> message || code=$?
  [ "$code" -eq 3 ]
  echo 'remeasure: the output is incomplete: "standard output": the disk is full' | diff - message
done
