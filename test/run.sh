#!/bin/sh
# Tests the output and exit codes of the built program, $PROGRAM. It runs in an empty folder.
set -e
set -u

# Runs a command, saves what it prints in the files out and err, and checks its exit code.
expect_exit() {
  expected_code=$1
  shift
  code=0
  "$@" > out 2> err || code=$?
  if [ "$code" != "$expected_code" ]; then
    echo "$*: expected exit code $expected_code, but got $code: $(cat err)"
    exit 1
  fi
}

expect_text() {
  grep -qF -- "$2" "$1" || { echo "expected '$2' in $1, but got: $(cat "$1")"; exit 1; }
}

example=$(dirname "$0")/../example
expect_exit 0 "$PROGRAM" "$example/rules.csv" "$example/payments.csv" "$example/papers.csv"
diff "$example/ledgers.txt" out

# A claim reads the rules for two sets of columns, and a pipe can be read only once.
cat "$example/rules.csv" |
  expect_exit 0 "$PROGRAM" /dev/stdin "$example/payments.csv" "$example/papers.csv" \
    --claim 2023-12 --refunds "$example/refunds.csv"
diff "$example/claims.csv" out

# A pipe can't be read in pieces, so it takes another way through the program.
cat "$example/papers.csv" |
  expect_exit 0 "$PROGRAM" "$example/rules.csv" "$example/payments.csv" /dev/stdin
diff "$example/ledgers.txt" out

# A file with a note that's longer than a piece can't be cut on the disk, so it's read whole.
awk -F, '{
  printf "%s,%s,%s,%s,%s,\"", $1, $2, $3, $4, $5
  if (NR == 2) for (i = 0; i < 20000; i++) print "9Z,Lee,2020-01,2020-01,5,"
  print "note\""
}' "$example/payments.csv" > noted.csv
expect_exit 0 "$PROGRAM" "$example/rules.csv" noted.csv "$example/papers.csv"
diff "$example/ledgers.txt" out

# The longest history with the largest payments has the largest totals. The first apartment is owed
# all but a cent of each month's payment, the second has a gap in every year, and the third has no
# receipts.
awk 'BEGIN {
  print "starts,cap_percent,notice_days,vacancy_percent,charge_limit,charge_months"
  for (year = 0; year < 10000; year++) printf "%04d-01,0,30,0,0,0\n", year
}' > longest.csv
printf '%s\n' apartment,household,from,until,paid \
  A,Lee,0000-01,9999-12,9999999.99 B,Lee,0000-01,9999-12,9999999.99 \
  C,Lee,0000-01,9999-12, > paid.csv
printf '%s\n' apartment,paper,from,until,amount,served \
  A,base,0000-01,,0.01, A,statement,0000-01,9999-12,, > held.csv
expect_exit 0 "$PROGRAM" --summary longest.csv paid.csv held.csv
expect_text out 'A,Lee,0000-01,9999-12,1199999997600.00,0.00,,,0'
expect_text out 'B,Lee,0000-01,9999-12,0.00,1199999998800.00,the registration or order'
expect_text out 'fixes the rent for 0000-01,1199999998800.00,0'
expect_text out 'C,Lee,0000-01,9999-12,0.00,0.00,,,120000'

# The longest look-back at the highest rate earns the most interest. Each month's refund pays off
# only what's out of time.
sed '1s/$/,look_back_months,interest_percent/; 2,$s/$/,1200,100/' longest.csv > terms.csv
awk 'BEGIN {
  print "apartment,household,month,amount"
  for (m = 0; m < 120000; m++) printf "A,Lee,%04d-%02d,5000000\n", m / 12, m % 12 + 1
}' > refunds.csv
expect_exit 0 "$PROGRAM" terms.csv paid.csv held.csv --claim 9999-12 --refunds refunds.csv
expect_text out 'A,Lee,1199999997600.00,600000000000.00,587999997624.00,600499998799.00,'
expect_text out ',600499998799.00,612499998775.00,0.00,0,,,0'
expect_text out 'B,Lee,0.00,0.00,0.00,0.00,0.00,612499999387.50,,the registration or order'
expect_text out 'fixes the rent for 0000-01,612499999387.50,0'
expect_text out 'C,Lee,0.00,0.00,0.00,0.00,0.00,0.00,,,,1200'

expect_exit 1 "$PROGRAM" "$example/rules.csv" "$example/papers.csv" "$example/payments.csv"
expect_text err "papers.csv:1: household: there's no column with this name"

expect_exit 2 "$PROGRAM" missing missing missing
expect_text err 'no such file or folder'

expect_exit 0 "$PROGRAM" --help
expect_text out usage
