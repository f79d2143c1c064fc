#!/bin/sh
# Who gets a notice or a letter, with the built program.
set -eu
. "$(dirname "$0")/helpers.sh"
forms='W-2,1,, 1099-B,2,,'

new_office "$forms" Ann,Pat,Acme,W-2
scan 1 Ann Acme W-2 1
runs ready/pat/0001-ann --reader cat
"$PROGRAM" wait o Ann Kim
runs ready/pat/0002-ann-notice.txt --reader cat
grep -qxF '  - the file goes to Kim' o/ready/pat/0002-ann-notice.txt
test -d o/ready/kim/0003-ann

new_office "$forms" Ann,Pat,Oak,1099-B Bo,Sam,Oak,1099-B
scan 1 Ann Oak 1099-B 1
scan 2 Bo Oak 1099-B 2
runs -ann.txt --reader cat
"$PROGRAM" refile o 000000.txt --client Bo > output
diff - output << END
PAGE        SCANNED AS  PLACE  WHAT
000000.txt  a/1.txt     form   Bo: page 1 of 1099-B from Oak
END
scan 3 Ann Oak 1099-B 2
runs -ann.txt --reader cat
test "$(grep '^  - ' o/requests/0003-ann.txt)" = '  - page 1 of 1099-B from Oak'

new_office "$forms" Ann,Pat,Acme,W-2 Bo,Sam,Acme,W-2 Cy,Sam,Acme,W-2
scan 1 Bo Acme W-2 1
runs ready/sam/0001-bo --reader cat --ask-after 4h
test ! -e o/requests
scan 2 Cy Acme W-2 1
runs -ann.txt --reader cat --ask-after 4s
