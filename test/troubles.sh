#!/bin/sh
# A converted journal, a reader that's down, and paper after a handover, with the built program.
set -eu

new_office() {
  rm -rf o
  mkdir -p o/scanners/a
  printf 'form,pages,corrects,implies\nW-2,1,,\nW-2c,2,W-2,\n' > o/forms.csv
  printf 'client,preparer,issuer,form\nAnn,Pat,Acme,W-2\n' > o/last-year.csv
}

# scan NAME ISSUER FORM: each page holds its own answer, so a working reader is cat.
scan() {
  printf '{"client": "Ann", "issuer": "%s", "form": "%s", "page": 1}\n' "$2" "$3" > "o/scanners/a/$1.txt"
}

# ends CODE MESSAGE ARGUMENT...: expects that exit code, that message and no output.
ends() {
  wanted=$1 message=$2 code=0
  shift 2
  "$PROGRAM" "$@" > output 2> log || code=$?
  test $code = "$wanted" && test ! -s output && grep -q "$message" log || { cat log; exit 1; }
}

status_is() {
  printf 'CLIENT  PREPARER  FILE\nAnn     Pat       %s\n\n%s\n' "$1" "$2" > expected
  "$PROGRAM" status o | diff expected -
}

new_office
for page in $(seq -w 12); do scan "$page" Acme W-2; done
ends 1 down run o --reader false --once --tries 1 --readers 1
status_is 'missing W-2 from Acme' '12 pages: 0 in forms, 0 duplicate, 10 unreadable, 2 unread'

new_office
scan 1 Acme W-2
scan 2 Fund K-1
ends 0 ready/pat/0001-ann run o --reader cat --once
status_is 'handed over (1 in the tray)' '2 pages: 1 in forms, 0 duplicate, 1 unreadable, 0 unread'
grep -qxF '  - page 1 of K-1 from Fund (unreadable/000001.txt)' o/ready/pat/0001-ann/cover.txt

echo K-1,1,, >> o/forms.csv
scan 3 Fund K-1
ends 0 ready/pat/0002-ann run o --reader cat --once
scan 4 Acme W-2c
ends 0 ann-notice.txt run o --reader cat --once
status_is 'missing page 2 of W-2c from Acme' '4 pages: 3 in forms, 0 duplicate, 1 unreadable, 0 unread'

iconv -f UTF-8 -t UTF-16LE o/journal > converted
cp converted o/journal
ends 1 damaged status o
cmp converted o/journal
