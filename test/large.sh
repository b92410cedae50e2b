#!/bin/sh
# Rehearses a city's roster with the built program, $PROGRAM: 5,000 clients on 100 lines.
#
# A rehearsal follows the real clock, so here nothing waits for a time of day: retries are due at
# once, and the vans are loaded when the calls are over. That takes about 25 s, and the first van
# isn't due for 11 minutes.
set -eu

mkdir city
cat > city/storm.json <<END
{"date": "2027-01-08", "calls_start": "00:00", "boxes": 900, "lines": 100,
 "retry_minutes": [1440, 1440, 1440], "vans": [
  {"name": "First", "leaves": "23:00", "room": 500},
  {"name": "Last", "leaves": "23:59", "room": 500}]}
END

# A fifth of the clients behave in each of these ways. Each home has two of each kind, who are far
# apart on the roster.
awk 'BEGIN {
  split("5 #|0 #|voicemail; 2 #|voicemail|5", calls, "|")
  print "id,name,address,phone,language,backup_name,backup_phone,backup_language" > "city/clients.csv"
  print "phone,speaks,seconds_to_answer,calls" > "city/stand-ins.csv"
  for (id = 0; id < 5000; id++) {
    printf "%d,Client %d,%d Elm St,202555%04d,,,,\n", id, id, id % 2500 / 5, id > "city/clients.csv"
    printf "202555%04d,en,10,%s\n", id, calls[id % 5 + 1] > "city/stand-ins.csv"
  }
}'

"$PROGRAM" city lists --rehearse 120 > news
summary=$(tail -n 1 news)
expected='5,000 clients: 1,000 confirmed, 900 with a delivery, 3,100 to follow up. 0 boxes left.'
[ "$summary" = "$expected" ] || { echo "got: $summary"; exit 1; }

# Every try was made: one each for two fifths, two for a fifth, and four for the rest.
[ "$(grep -cE ': (finished|half-finished call|voicemail)$' news)" = 12000 ]

# Everyone is listed once, and every box goes to someone with no food.
tail -q -n +2 lists/*.csv | cut -d, -f1 | tr -d '"' | sort -n > listed
seq 0 4999 | diff - listed
[ "$(tail -q -n +2 lists/deliveries-*.csv | cut -d, -f6 | tr -d '"' | sort -u)" = 3 ]

# The boxes go in pairs, so the vans make half as many stops.
stops() { tail -n +2 "lists/deliveries-$1.csv" | cut -d, -f3 | sort -u | wc -l; }
[ "$(stops 1)" -eq 250 ]
[ "$(stops 2)" -eq 200 ]
