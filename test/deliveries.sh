#!/bin/sh
# Who gets a notice or a letter, and what counts in the middle of a batch, with the built program.
# CLIENTS sets the size of the batches at the end.
set -eu
clients=${CLIENTS:-3000}

# new_office ROW...: takes the rows of last-year.csv.
new_office() {
  rm -rf o
  mkdir -p o/scanners/a
  printf 'form,pages,corrects,implies\nW-2,1,,\n1099-B,2,,\n' > o/forms.csv
  printf '%s\n' client,preparer,issuer,form "$@" > o/last-year.csv
}

# scan NAME CLIENT ISSUER FORM PAGE: each page holds its own answer, so the reader is cat.
scan() {
  printf '{"client": "%s", "issuer": "%s", "form": "%s", "page": %s}\n' "$2" "$3" "$4" "$5" > "o/scanners/a/$1.txt"
}

# runs MESSAGE OPTION...: expects the worker to succeed, with that message and no output.
runs() {
  message=$1
  shift
  "$PROGRAM" run o --reader cat --once --readers 1 "$@" > output 2> log && test ! -s output &&
    grep -q -- "$message" log || { cat log; exit 1; }
}

new_office Ann,Pat,Acme,W-2
scan 1 Ann Acme W-2 1
runs ready/pat/0001-ann
"$PROGRAM" wait o Ann Kim
runs ready/pat/0002-ann-notice.txt
grep -qxF '  - the file goes to Kim' o/ready/pat/0002-ann-notice.txt
test -d o/ready/kim/0003-ann

new_office Ann,Pat,Oak,1099-B Bo,Sam,Oak,1099-B
scan 1 Ann Oak 1099-B 1
scan 2 Bo Oak 1099-B 2
runs -ann.txt
"$PROGRAM" refile o 000000.txt --client Bo > output
diff - output << END
PAGE        SCANNED AS  PLACE  WHAT
000000.txt  a/1.txt     form   Bo: page 1 of 1099-B from Oak
END
scan 3 Ann Oak 1099-B 2
runs -ann.txt
test "$(grep '^  - ' o/requests/0003-ann.txt)" = '  - page 1 of 1099-B from Oak'

new_office Ann,Pat,Acme,W-2 Bo,Sam,Acme,W-2 Cy,Sam,Acme,W-2
scan 1 Bo Acme W-2 1
runs ready/sam/0001-bo --ask-after 4h
test ! -e o/requests
scan 2 Cy Acme W-2 1
runs -ann.txt --ask-after 4s

# during_batch COMMAND...: runs that after five deliveries, over a second before the last. The
# worker can't get that far meanwhile, since its log is longer than a pipe holds.
during_batch() {
  { "$PROGRAM" run o --reader cat --once 2>&1 || touch failed; } | {
    for _ in 1 2 3 4 5; do read -r _; done
    "$@"
    sleep 1.1
    cat > log
  }
  test ! -e failed || { tail log; exit 1; }
}

add_row() { echo "$1" >> o/last-year.csv; }

new_office $(seq -f 'C%.0f,Pat,Acme,W-2' "$clients") Zoe,Pat,Acme,W-2
during_batch scan zoe Zoe Acme W-2 1
test "$(ls o/requests | wc -l)" -eq "$clients"
test -d o/ready/pat/*-zoe

rm -r o/ready
for client in $(seq "$clients"); do scan "$client" "C$client" Acme W-2 1; done
during_batch add_row "C$clients,Pat,Elm,W-2"
test "$(ls o/ready/pat | wc -l)" -eq $((clients - 1))
grep -qxF '  - W-2 from Elm' o/requests/*-c"$clients".txt
