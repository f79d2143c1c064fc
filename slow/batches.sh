#!/bin/sh
# A scan and an edit in the middle of real batches. Run it in an empty folder, with the built program
# in PROGRAM. CLIENTS sets the size, which has to be at least 3,000.
set -eu
. "$(dirname "$0")/../test/helpers.sh"
clients=${CLIENTS:-5000}

new_office W-2,1,, $(seq -f 'C%.0f,Pat,Acme,W-2' "$clients") Zoe,Pat,Acme,W-2

# during_batch COMMAND...: runs that after five deliveries, over a second before the last. The
# worker can't get that far meanwhile, since its log is longer than a pipe holds.
during_batch() {
  { "$PROGRAM" run o --reader cat --once 2>&1 || touch failed; } | {
    for _ in 1 2 3 4 5; do read -r _; done
    "$@"
    sleep 1.1
    cat > log
  }
  test ! -e failed || { tail log; exit 1; }
}

add_row() { echo "$1" >> o/last-year.csv; }

during_batch scan Zoe Zoe Acme W-2
test "$(ls o/requests | wc -l)" -eq "$clients"
test -d o/ready/pat/*-zoe

rm -r o/ready
for client in $(seq "$clients"); do scan "C$client" "C$client" Acme W-2; done
during_batch add_row "C$clients,Pat,Elm,W-2"
test "$(ls o/ready/pat | wc -l)" -eq $((clients - 1))
grep -qxF '  - W-2 from Elm' o/requests/*-c"$clients".txt
