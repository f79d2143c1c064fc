#!/bin/sh
# A journal that was saved as UTF-16, with the built program.
set -eu
. "$(dirname "$0")/helpers.sh"

new_office 'W-2,1,, W-2c,2,W-2,' Ann,Pat,Acme,W-2
scan 1 Ann Acme W-2
scan 2 Ann Fund K-1
runs ready/pat/0001-ann --reader cat
scan 3 Ann Acme W-2c
runs ann-notice.txt --reader cat

iconv -f UTF-8 -t UTF-16LE o/journal > converted
cp converted o/journal
ends 1 damaged status o
cmp converted o/journal
