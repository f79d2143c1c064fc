#!/bin/sh
# Runs the built program, $PROGRAM, on the demo, with real files, helpers and signals.
set -eu

demo=$(cd "$(dirname "$0")/../demo" && pwd)
cp -R "$demo/office" office

# wait_for TEST...: waits up to thirty seconds for the test to pass.
wait_for() {
  for _ in $(seq 300); do
    if "$@"; then return; fi
    sleep 0.1
  done
  echo "still not true: $*"
  exit 1
}

status_has() { "$PROGRAM" status office | grep -q "$1"; }

# A scanner has written half of a page, under an awkward name, and still has it open.
exec 3> "office/scanners/front/--half $(printf '\377').txt"
printf 'Cy Diaz/Acme/W-2' >&3

"$PROGRAM" wait office 'ann lee' Kim
"$PROGRAM" run office --reader "$demo/reader" --timeout 5s --tries 1 --pause 1s --ask-after 0s 3>&- &
worker=$!
trap 'kill $worker 2> /dev/null || true' EXIT

wait_for status_has '^10 pages: 8 in forms, 1 duplicate, 1 unreadable, 0 unread'
wait_for test -e office/ready/kim/0001-ann-lee
cat office/ready/kim/0001-ann-lee/0* | sort -f > handed
printf 'Ann Lee/%s\n' Acme/W-2c/1 'Oak Brokers/1099-B/1' 'Oak Brokers/1099-B/2' > expected
diff -i expected handed
grep -q 'coffee stain' office/unreadable/*
test ! -e office/requests

printf 'c/1\n' >&3
exec 3>&-
wait_for test -e office/requests/0003-cy-diaz.txt
grep -q 'page 2 of 1099-B from Oak Brokers' office/requests/0002-bo-chan.txt

"$PROGRAM" waive office 'Cy Diaz' 1098
wait_for test -e office/ready/sam/0004-cy-diaz/01-w-2c-acme-p01.txt

kill -TERM $worker
code=0
wait $worker || code=$?
trap - EXIT
test $code = 143  # This is how the shell reports SIGTERM.
status_has '^11 pages: 9 in forms'
