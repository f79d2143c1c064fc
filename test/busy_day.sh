#!/bin/sh
# A busy day's pile, with the worker killed again and again. CLIENTS sets its size, at 20 pages each.
set -eu
clients=${CLIENTS:-100}

mkdir -p office/scanners/0 office/scanners/1 office/scanners/2
printf 'form,pages,corrects\nK-1,9,\nK-1 amended,9,K-1\n' > office/forms.csv
echo client,preparer,issuer,form > office/last-year.csv

# Each page holds its own answer, so the reader is cat.
page() { printf '{"client":"c%s","issuer":"Oak","form":"%s","page":%s}\n' "$client" "$1" "$2"; }

for client in $(seq "$clients"); do
  echo "c$client,Pat,Oak,K-1" >> office/last-year.csv
  stack=office/scanners/$((client % 3))/$client
  for number in 1 2 3 4 5 6 7 8 9; do
    page 'K-1 amended' $number > "$stack-$number-a.png"
    page K-1 $number > "$stack-$number-b.png"
  done
  page K-1 1 > "$stack-again.png"
  : > "$stack-blank.png"
done

for seconds in 2.1 2.2 2.4 0.3; do
  "$PROGRAM" run office --reader cat --readers 8 2>> log &
  sleep $seconds
  kill -KILL $!
  wait $! 2> /dev/null || true
done
"$PROGRAM" run office --reader cat --readers 8 --once 2>> log || { tail log; exit 1; }

"$PROGRAM" status office | tail -n 1 | tr -d , > totals
echo "$((clients * 20)) pages: $((clients * 18)) in forms $clients duplicate $clients unreadable 0 unread" |
  diff - totals
test "$(ls office/pages | wc -l)" -eq $((clients * 19))
test "$(ls office/unreadable | wc -l)" -eq "$clients"
test "$(ls office/ready/pat | wc -l)" -eq "$clients"
for client in $(seq "$clients"); do
  for number in 1 2 3 4 5 6 7 8 9; do page 'K-1 amended' $number; done > expected
  cat office/ready/pat/*-c"$client"/*.png | diff expected -
done

# The issuer is renamed, which withdraws every page that was handed over.
sed s/Oak/Elm/ office/last-year.csv > renamed
mv renamed office/last-year.csv
rm -r office/ready
"$PROGRAM" alias office issuer Oak Elm > moved
test "$(grep -c 'from Elm' moved)" -eq $((clients * 19))
"$PROGRAM" run office --reader cat --once 2>> log || { tail log; exit 1; }
test "$(cat office/ready/pat/*/cover.txt | grep -c 'amended from Oak (pages/')" -eq $((clients * 9))
"$PROGRAM" status office | tail -n 1 | tr -d , | diff totals -
