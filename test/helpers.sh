# What the scripts share. They source this file, and work in an office called o.

# new_office FORMS ROW...: takes the rows of forms.csv, with spaces between them, and then the rows
# of last-year.csv.
new_office() {
  rm -rf o
  mkdir -p o/scanners/a
  printf '%s\n' form,pages,corrects,implies $1 > o/forms.csv
  shift
  printf '%s\n' client,preparer,issuer,form "$@" > o/last-year.csv
}

# scan NAME CLIENT ISSUER FORM [PAGE]: each page holds its own answer, so a working reader is cat.
scan() {
  printf '{"client": "%s", "issuer": "%s", "form": "%s", "page": %s}\n' "$2" "$3" "$4" "${5:-1}" \
    > "o/scanners/a/$1.txt"
}

# ends CODE MESSAGE ARGUMENT...: expects that exit code, that message and no output.
ends() {
  wanted=$1 message=$2 code=0
  shift 2
  "$PROGRAM" "$@" > output 2> log || code=$?
  test $code = "$wanted" && test ! -s output && grep -q -e "$message" log || { cat log; exit 1; }
}

# runs MESSAGE OPTION...: expects a run with one reader to succeed, with that message and no output.
runs() {
  message=$1
  shift
  ends 0 "$message" run o --once --readers 1 "$@"
}

# prints ARGUMENT...: expects success, and the output that's given on standard input.
prints() {
  "$PROGRAM" "$@" > output
  diff - output
}
