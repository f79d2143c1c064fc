#!/bin/sh
# Who gets a notice or a letter, with the built program.
set -eu

# new_office ROW...: takes the rows of last-year.csv.
new_office() {
  rm -rf o
  mkdir -p o/scanners/a
  printf 'form,pages,corrects,implies\nW-2,1,,\n1099-B,2,,\n' > o/forms.csv
  printf '%s\n' client,preparer,issuer,form "$@" > o/last-year.csv
}

# scan NAME CLIENT ISSUER FORM PAGE: each page holds its own answer, so the reader is cat.
scan() {
  printf '{"client": "%s", "issuer": "%s", "form": "%s", "page": %s}\n' "$2" "$3" "$4" "$5" > "o/scanners/a/$1.txt"
}

# runs MESSAGE OPTION...: expects the worker to succeed, with that message and no output.
runs() {
  message=$1
  shift
  "$PROGRAM" run o --reader cat --once --readers 1 "$@" > output 2> log && test ! -s output &&
    grep -q -- "$message" log || { cat log; exit 1; }
}

new_office Ann,Pat,Acme,W-2
scan 1 Ann Acme W-2 1
runs ready/pat/0001-ann
"$PROGRAM" wait o Ann Kim
runs ready/pat/0002-ann-notice.txt
grep -qxF '  - the file goes to Kim' o/ready/pat/0002-ann-notice.txt
test -d o/ready/kim/0003-ann

new_office Ann,Pat,Oak,1099-B Bo,Sam,Oak,1099-B
scan 1 Ann Oak 1099-B 1
scan 2 Bo Oak 1099-B 2
runs -ann.txt
"$PROGRAM" refile o 000000.txt --client Bo > output
diff - output << END
PAGE        SCANNED AS  PLACE  WHAT
000000.txt  a/1.txt     form   Bo: page 1 of 1099-B from Oak
END
scan 3 Ann Oak 1099-B 2
runs -ann.txt
test "$(grep '^  - ' o/requests/0003-ann.txt)" = '  - page 1 of 1099-B from Oak'

new_office Ann,Pat,Acme,W-2 Bo,Sam,Acme,W-2 Cy,Sam,Acme,W-2
scan 1 Bo Acme W-2 1
runs ready/sam/0001-bo --ask-after 4h
test ! -e o/requests
scan 2 Cy Acme W-2 1
runs -ann.txt --ask-after 4s
