#!/bin/sh
# A reader that's down, with the built program.
set -eu
. "$(dirname "$0")/helpers.sh"

new_office 'W-2,1,, W-2c,2,W-2,' Ann,Pat,Acme,W-2
for page in $(seq -w 12); do scan "$page" Ann Acme W-2; done
ends 1 down run o --reader false --once --tries 1 --readers 1
prints status o << END
CLIENT  PREPARER  FILE
Ann     Pat       missing W-2 from Acme

12 pages: 0 in forms, 0 duplicate, 10 unreadable, 2 unread
END
