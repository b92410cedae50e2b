#!/bin/sh
# Gives news to the built program, $PROGRAM, from many commands at once, with 5,000 clients.
#
# Nobody answers the phone, and in real time that keeps the run going until it's killed.
set -eu

mkdir city
cat > city/storm.json <<END
{"date": "2027-01-08", "calls_start": "00:00", "boxes": 900, "lines": 100, "hold_vans": true,
 "vans": [{"name": "Last", "leaves": "23:59", "room": 500}]}
END
echo phone,speaks,seconds_to_answer,calls > city/stand-ins.csv
awk 'BEGIN {
  print "id,name,address,phone,language,backup_name,backup_phone,backup_language"
  for (id = 0; id < 5000; id++) printf "%d,Client %d,%d Elm St,202555%04d,,,,\n", id, id, id, id
}' > city/clients.csv

usual() { "$PROGRAM" city lists --rehearse 30 "$@"; }

confirm_at_once() {
  senders=
  for id in $(seq "$1" "$2"); do
    usual --client "$id" --food 5 > "reply-$id" &
    senders="$senders $!"
  done
  for sender in $senders; do wait "$sender"; done
  for id in $(seq "$1" "$2"); do [ "$(cat "reply-$id")" = "Client $id: confirmed" ]; done
  [ "$(grep -c coordinator lists/confirmed.csv)" = "$2" ]
}

confirm_at_once 1 10

"$PROGRAM" city lists --rehearse 30 > output &
run=$!
trap 'kill -KILL $run 2> /dev/null || true' EXIT
until [ -s output ]; do kill -0 $run; sleep 0.1; done
confirm_at_once 11 30
until [ "$(grep -c 'told: Client' output)" = 20 ]; do kill -0 $run; sleep 0.1; done

# A run that has stalled gives no reply, and the news can be given again.
kill -STOP $run
code=0
usual --boxes 7 2> complaint || code=$?
[ $code = 1 ]
grep -q 'give this news again' complaint
kill -CONT $run
[ "$(usual --boxes 7)" = '7 boxes, 7 left' ]

# What was accepted outlasts the run.
kill -KILL $run
wait $run || true
confirm_at_once 31 40

# A run whose folder is replaced by a copy stops, and leaves the news that was given there.
"$PROGRAM" city lists --rehearse 30 > second-output 2> complaint &
run=$!
until [ -s second-output ]; do kill -0 $run; sleep 0.1; done
kill -STOP $run
sleep 1
mv lists old
cp -R old lists
confirm_at_once 41 45
kill -CONT $run
code=0
wait $run || code=$?
trap - EXIT
[ $code = 1 ]
grep -q 'lists was moved or replaced' complaint
confirm_at_once 46 50

tail -q -n +2 lists/*.csv | cut -d, -f1 | tr -d '"' | sort -n > listed
seq 0 4999 | diff - listed
