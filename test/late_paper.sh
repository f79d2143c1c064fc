#!/bin/sh
# Paper that comes after a handover, with the built program.
set -eu
. "$(dirname "$0")/helpers.sh"

new_office 'W-2,1,, W-2c,2,W-2,' Ann,Pat,Acme,W-2
scan 1 Ann Acme W-2
scan 2 Ann Fund K-1
ends 0 ready/pat/0001-ann run o --reader cat --once
prints status o << END
CLIENT  PREPARER  FILE
Ann     Pat       handed over (1 in the tray)

2 pages: 1 in forms, 0 duplicate, 1 unreadable, 0 unread
END
grep -qxF '  - page 1 of K-1 from Fund (unreadable/000001.txt)' o/ready/pat/0001-ann/cover.txt

echo K-1,1,, >> o/forms.csv
scan 3 Ann Fund K-1
ends 0 ready/pat/0002-ann run o --reader cat --once
scan 4 Ann Acme W-2c
ends 0 ann-notice.txt run o --reader cat --once
prints status o << END
CLIENT  PREPARER  FILE
Ann     Pat       missing page 2 of W-2c from Acme

4 pages: 3 in forms, 0 duplicate, 1 unreadable, 0 unread
END
