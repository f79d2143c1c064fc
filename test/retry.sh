#!/bin/sh
# Failed pages that are read again, and a file that's complete again, with the built program.
# PAGES sets the size of the full tray at the end.
set -eu
. "$(dirname "$0")/helpers.sh"
pages=${PAGES:-500}

new_office 'W-2,1,, 1099-B,2,,' Ann,Pat,Acme,W-2 Bob,Sam,Acme,W-2
scan 1 Ann Acme W-2
scan 2 Bob Acme W-2
echo a blank sheet > o/scanners/a/3.txt
runs unreadable --reader false --tries 1
echo 'PAGE  SCANNED AS  PLACE  WHAT' | prints refile o 000002.txt --tray
prints retry o << END
PAGE        SCANNED AS  PLACE   WHAT
000000.txt  a/1.txt     unread
000001.txt  a/2.txt     unread
END
test "$(ls o/unreadable)" = 000002.txt

scan 4 Bob Acme W-9
runs ready/sam/ --reader cat
echo 'PAGE  SCANNED AS  PLACE  WHAT' | prints retry o

scan 5 Ann Oak 1099-B
runs ann-notice.txt --reader cat
prints refile o 000004.txt --tray << END
PAGE        SCANNED AS  PLACE       WHAT
000004.txt  a/5.txt     unreadable  put there by hand
END
prints status o << END
CLIENT  PREPARER  FILE
Ann     Pat       complete
Bob     Sam       handed over (1 in the tray)

5 pages: 2 in forms, 0 duplicate, 3 unreadable, 0 unread
END

rm -r o/ready
runs ready/pat/ --reader cat
cmp o/ready/pat/*-ann/01-w-2-acme-p01.txt o/pages/000000.txt

# A reader whose answers are no use fills the tray, and is mended while the worker runs.
for page in $(seq "$pages"); do scan "$page" Cy "Fund $page" W-2; done
printf '#!/bin/sh\nif test -e mended; then cat "$1"; fi\n' > reader
chmod +x reader
"$PROGRAM" run o --reader ./reader --readers 8 2> log &
worker=$!
trap 'kill $worker' EXIT

# reaches FORMS UNREADABLE: waits until that many pages are in those places, and none is unread.
reaches() {
  for _ in $(seq $((60 + pages / 50))); do
    if "$PROGRAM" status o | tr -d , | grep -q " $1 in forms 0 duplicate $2 unreadable 0 unread"; then
      return
    fi
    sleep 1
  done
  tail log
  exit 1
}

reaches 2 $((pages + 3))
touch mended
test "$("$PROGRAM" retry o | grep -c 'unread$')" -eq "$pages"
reaches $((pages + 2)) 3
test "$(ls o/unreadable | wc -l)" -eq 3
