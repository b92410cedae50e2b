#!/bin/sh
# Rehearses the demo with the built program, $PROGRAM. It runs in an empty folder.
set -eu

expect_ids() {
  found=$(tail -n +2 "lists/$1.csv" | cut -d, -f1 | tr -d '"' | xargs)
  [ "$found" = "$2" ] || { echo "expected $2 in $1.csv, but got $found"; exit 1; }
}

cp -R "$(dirname "$0")/../demo" demo
"$PROGRAM" demo lists --rehearse 600 > news
grep -qxF '11 clients: 3 confirmed, 4 with a delivery, 4 to follow up. 0 boxes left.' news
expect_ids confirmed '102 103 104'
expect_ids deliveries-1 '101'
expect_ids deliveries-2 '107 109 111'
expect_ids follow-ups '110 105 106 108'
