#!/bin/sh
# Readers that leave processes behind, with the built program. Each page is a script that reads it.
set -eu

new_office() {
  rm -rf o
  mkdir -p o/scanners/a
  printf 'form,pages,corrects,implies\nW-2,1,,\n1099-B,2,,\n' > o/forms.csv
  printf 'client,preparer,issuer,form\nAnn,Pat,Acme,W-2\n' > o/last-year.csv
}

answer="echo '{\"client\": \"Ann\", \"issuer\": \"Acme\", \"form\": \"W-2\", \"page\": 1}'"

new_office
printf '%s\n' 'sleep 20 2>/dev/null &' "$answer" > o/scanners/a/1.txt
"$PROGRAM" run o --reader sh --once --tries 1 > output 2> log
test ! -s output && grep -q ready/pat/0001-ann log || { cat log; exit 1; }
