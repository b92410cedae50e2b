#!/bin/sh
# Rehearses the demo's clients with the built program, $PROGRAM. It runs in an empty folder.
#
# A rehearsal follows the real clock, so here nothing waits for a time of day: retries are due at
# once, and the vans are loaded when the calls are over. That takes about 20 s, and the first van
# isn't due for 11 minutes. The demo's own timetable is tested in src/main.tests.
set -eu

expect_ids() {
  found=$(tail -n +2 "lists/$1.csv" | cut -d, -f1 | tr -d '"' | xargs)
  [ "$found" = "$2" ] || { echo "expected $2 in $1.csv, but got $found"; exit 1; }
}

cp -R "$(dirname "$0")/../demo" demo
cat > demo/storm.json <<END
{"date": "2027-01-08", "calls_start": "00:00", "boxes": 4, "retry_minutes": [1440, 1440, 1440],
 "vans": [{"name": "First", "leaves": "23:00", "room": 3}, {"name": "Last", "leaves": "23:59", "room": 3}]}
END

# A stall in the middle of the calls mustn't change the lists.
"$PROGRAM" demo lists --rehearse 120 > news &
sleep 1
kill -STOP $!
sleep 3
kill -CONT $!
wait $!

grep -qxF '11 clients: 3 confirmed, 4 with a delivery, 4 to follow up. 0 boxes left.' news
expect_ids confirmed '102 103 104'
expect_ids deliveries-1 '101 107 109'
expect_ids deliveries-2 '111'
expect_ids follow-ups '110 105 106 108'
