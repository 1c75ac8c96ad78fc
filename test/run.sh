#!/bin/sh
set -e
# Tests the output and exit codes of the built program, $PROGRAM. It runs in an empty folder.

printf 'id,seller,buyer,units,terms\nc1,A,B,5,oil\nc2,B,C,5,oil\nc3,C,A,5,oil\nc4,B,A,3,oil\n' > book.csv
printf 'firm,contract,answer,after,valid_for\nC,,silent,,\n*,,consent,10ms,1h\n' > firms.csv
cat > expected <<'END'
Contracts retired: 1
  id  seller  buyer  terms  before  after
  c4  B       A      oil         3      0

Contracts reduced: 1
  id  seller  buyer  terms  before  after
  c1  A       B      oil         5      2

Firms that never answered: 1
  C
END
"$PROGRAM" book.csv firms.csv --wait 2s > out 2> err
diff expected out
grep -q "withdrawn: C didn't answer in time" err

code=0
"$PROGRAM" missing.csv firms.csv 2> err || code=$?
test "$code" = 2
grep -q 'no such file or folder' err

"$PROGRAM" --help | grep -q usage

# A device can take the remaining book, and isn't read to see whether it's a record.
"$PROGRAM" book.csv firms.csv -q --wait 2s --remaining /dev/stdout | grep -c '^c1,A,B,2,oil$' > /dev/null

# A report that's sent to the record spoils it.
code=0
"$PROGRAM" book.csv firms.csv -q --wait 2s --record record.csv > record.csv 2> err || code=$?
test "$code" = 3
grep -q 'record.csv: it was changed during the run' err
