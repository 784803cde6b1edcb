#!/bin/sh
# Times the built program on a large salon: 5,000 clients with 40 visits each, 100 of whom are
# booked on one day. One more has the longest hair allowed, and 1,000 visits with no cut.
set -eu

awk 'function lengths(mm) {
  return "{\"front\":" mm ",\"crown\":" mm ",\"left\":" mm ",\"right\":" mm ",\"back\":" mm ",\"nape\":" mm "}"
}
function client(name, visits, mm, is_always_cut, is_booked,    v) {
  printf "{\"name\":\"%s\",\"history\":{\"entries\":[", name
  for (v = 0; v < visits; v++) {
    printf "%s{\"visit\":{\"date\":\"%d-%02d-01\",", v ? "," : "", 2026 - int((visits - 1) / 12) + int(v / 12), v % 12 + 1
    if (v == 0 || is_always_cut) printf "\"cut\":%s,", lengths(mm)
    printf "\"services\":[\"bleach:roots\",\"dye:all\"]}}"
  }
  printf "]},\"appointments\":[%s]}", is_booked ? "{\"date\":\"2027-01-10\",\"time\":\"10:00:00\",\"services\":[\"bleach:all\"]}" : ""
}
BEGIN {
  printf "{\"treatments\":[\"bleach\",\"dye\"],\"rules\":[{\"planned\":\"bleach\",\"over\":\"dye\",\"extra_minutes\":10}],\"clients\":["
  for (c = 0; c < 5000; c++) { client("Client " c, 40, 400, 1, c < 100); printf "," }
  client("Rapunzel", 1000, 10000, 0, 1)
  print "]}"
}' > salon.json

start=$(date +%s)
"$PROGRAM" day 2027-01-10 > sheet
grep -q '101 appointments, 101 warnings, 1010 min extra to book' sheet
"$PROGRAM" visit 'Client 4999' dye --on 2026-12-01 --cut 400 | grep -q 'visit 41'
"$PROGRAM" show Rapunzel --on 2027-01-10 > page
grep -q 'dye (1000 times' page
echo "a sheet, a visit and a client's page took $(( $(date +%s) - start )) s"

start=$(date +%s)
"$PROGRAM" margin 50 | grep -q 'Margin: 50%'
"$PROGRAM" day 2027-01-10 > sheet
grep -q '101 appointments, 101 warnings, 1010 min extra to book' sheet
"$PROGRAM" show Rapunzel --on 2027-01-10 > page
grep -q '(maybe ' page
"$PROGRAM" visit Rapunzel --on 2026-04-01 --cut 0 | grep -q 'No bleach or dye is left'
echo "with the widest margin, those and setting it took $(( $(date +%s) - start )) s"

start=$(date +%s)
"$PROGRAM" treatments blech > /dev/null
"$PROGRAM" drop-treatment blech | grep -q 'Dropped blech.'
"$PROGRAM" drop-treatment dye | grep -q 'Dropped dye.'
"$PROGRAM" day 2027-01-10 > sheet
grep -q '101 appointments, 100 warnings, 1000 min extra to book' sheet
echo "adding a treatment, dropping two and a sheet took $(( $(date +%s) - start )) s"

start=$(date +%s)
"$PROGRAM" visit 'CLİENT 4998' --on 2026-12-01 --cut 400 | grep -q 'Client 4998, visit 41'
"$PROGRAM" visit 'clıent 4998' --on 2026-12-01 --cut 401 2>&1 | grep -q -- --instead-of
"$PROGRAM" visit Rapunzel --on 2026-04-01 --grown-to 1 2>&1 | grep -q -- --instead-of
echo "a respelled name and two refused trims took $(( $(date +%s) - start )) s"
