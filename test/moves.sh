#!/bin/sh
# Refiles, aliases and what follows them, with the built program.
set -eu
. "$(dirname "$0")/helpers.sh"

new_office 'W-2,1,, W-2c,1,W-2, 1099-INT,1,,' 'Ann Lee,Pat,Acme,W-2' Bob,Pat,Acme,W-2 \
  Cy,Pat,Oak,1099-INT
scan 1 'Ann Lee' Acme W-2
scan 2 'Ann Lee' Acme W-2
scan 3 'Ann Lee' 'Acme Inc.' W-2c
scan 4 Cy Oak 1099-INT
echo a smudge > o/scanners/a/5.txt
runs -ann-lee --reader cat

prints refile o 000000.txt --client Bob << END
PAGE        SCANNED AS  PLACE  WHAT
000000.txt  a/1.txt     form   Bob: page 1 of W-2 from Acme
000001.txt  a/2.txt     form   Ann Lee: page 1 of W-2 from Acme
END
prints refile o 000004.txt --client bob --issuer Oak --form 1099-INT --page 1 << END
PAGE        SCANNED AS  PLACE  WHAT
000004.txt  a/5.txt     form   Bob: page 1 of 1099-INT from Oak
END
prints refile o 000003.txt --tray << END
PAGE        SCANNED AS  PLACE       WHAT
000003.txt  a/4.txt     unreadable  put there by hand
END
prints alias o issuer 'Acme Inc.' Acme << END
PAGE        SCANNED AS  PLACE  WHAT
000002.txt  a/3.txt     form   Ann Lee: page 1 of W-2c from Acme
END
ends 1 last-year.csv alias o client Bob 'Ann Lee'
test "$(ls o/unreadable)" = 000003.txt

scan 6 Bob 'ACME INC.' W-2c
runs cy-notice.txt --reader cat
prints pages o << END
PAGE        SCANNED AS  PLACE       WHAT
000000.txt  a/1.txt     form        Bob: page 1 of W-2 from Acme (replaced)
000001.txt  a/2.txt     form        Ann Lee: page 1 of W-2 from Acme (replaced)
000002.txt  a/3.txt     form        Ann Lee: page 1 of W-2c from Acme
000003.txt  a/4.txt     unreadable  put there by hand
000004.txt  a/5.txt     form        Bob: page 1 of 1099-INT from Oak
000005.txt  a/6.txt     form        Bob: page 1 of W-2c from Acme
END

diff - "$(ls o/ready/pat/*-ann-lee/cover.txt | tail -n 1)" << END
Tax file of Ann Lee, for Pat
This replaces the file that was handed over before.

Forms:
  - W-2c from Acme

Withdrawn:
  - page 1 of W-2 from Acme (pages/000000.txt)
  - page 1 of W-2c from Acme Inc. (pages/000002.txt)
END
diff - o/ready/pat/*-cy-notice.txt << END
Notice about the tax file of Cy, for Pat
This is new since the file was handed over.

Now missing:
  - 1099-INT from Oak

Withdrawn:
  - page 1 of 1099-INT from Oak (unreadable/000003.txt)
END
