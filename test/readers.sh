#!/bin/sh
# Readers that leave processes behind, with the built program. Each page is a script that reads it.
set -eu
. "$(dirname "$0")/helpers.sh"

forms='W-2,1,, 1099-B,2,,'
answer="echo '{\"client\": \"Ann\", \"issuer\": \"Acme\", \"form\": \"W-2\", \"page\": 1}'"

new_office "$forms" Ann,Pat,Acme,W-2
printf '%s\n' 'sleep 20 2>/dev/null &' "$answer" > o/scanners/a/1.txt
ends 0 ready/pat/0001-ann run o --reader sh --once --tries 1

# Whatever a reader leaves behind, its page ends up just where it would have without that. There are
# fewer than ten of these, so that their failures are never taken for an outage.
cat > leftovers << 'END'
:
sleep 300 > /dev/null 2>&1 & echo $! >> pids
sleep 300 & echo $! >> pids
setsid sleep 300 & echo $! >> pids
(trap '' TERM HUP; exec sleep 300) & echo $! >> pids
(sleep 300 & echo $! >> pids)
(sleep 30; echo too late) & echo $! >> pids
exec 2> >(tee -a reader.log >&2)
END

# ends_as WHAT ENDING [TIMEOUT]: tries that ending after each of the leftovers.
ends_as() {
  new_office "$forms" Ann,Pat,Acme,W-2
  count=0
  while read -r leftover; do
    count=$((count + 1))
    printf '%s\n' "$leftover" "$2" > "o/scanners/a/$count.txt"
  done < leftovers
  "$PROGRAM" run o --reader bash --once --tries 1 --readers 8 --timeout "${3:-10m}" 2> log
  "$PROGRAM" pages o > listed
  test "$(grep -c "$1" listed)" -eq $count || { cat listed; exit 1; }
}

began=$(date +%s)
ends_as 'Ann: page 1 of W-2 from Acme$' "$answer"
ends_as 'Ann: page 1 of W-2 from Acme$' "printf '%1000000s' ''; $answer"  # More than a pipe holds.
ends_as "the reader's answer is no use" 'echo a doodle'
ends_as 'the reader failed with code 3$' "$answer; exit 3"
ends_as 'the reader failed with code 137$' "$answer; kill -KILL \$\$"
test $(($(date +%s) - began)) -lt 300  # Nobody waited for a leftover.

rm pids
ends_as 'the reader timed out$' "$answer; sleep 300" 2s
for pid in $(cat pids); do
  if kill -0 "$pid" 2> /dev/null; then echo "$pid outlived the timeout"; exit 1; fi
done
