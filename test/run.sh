#!/bin/sh
# Tests the output and exit codes of the built program, $PROGRAM. It runs in an empty folder.
set -eu

# Runs a command, saves what it prints in the file printed, and checks its exit code.
expect_exit() {
  expected_code=$1
  shift
  code=0
  "$@" > printed 2>&1 || code=$?
  if [ "$code" != "$expected_code" ]; then
    echo "$*: expected exit code $expected_code, but got $code: $(cat printed)"
    exit 1
  fi
}

expect_text() {
  grep -qF -- "$2" "$1" || { echo "expected '$2' in $1, but got: $(cat "$1")"; exit 1; }
}

cat > prices.csv <<END
store;product;name;price
1;11;Laranja;6,00
1;12;Uva;8,00
2;11;Laranja;6,00
2;12;Uva;8,00
END
cat > offers.csv <<END
offer;name;deal;products;stores;from;to
1;Sucos;3 for 2;11 12;all;01/03/2027;07/03/2027
2;Uva;10% off;12;2;05/03/2027;09/03/2027
END
cat > baskets.csv <<END
store;date;items;advertised
1;01/03/2027;2x11 1x12;14,00
END

expect_exit 1 "$PROGRAM" write --baskets baskets.csv prices.csv offers.csv out
expect_text printed 'store 1: released'
expect_text out/store-0001.prm 'G 000001 20270301 20270307 M 03 00000002'
expect_text out/conflicts.csv '"2 Laranja + 1 Uva";"14,00";"19,20"'
test ! -e out/store-0002.prm

expect_exit 0 "$PROGRAM" price prices.csv out/store-0001.prm --store 1 --date 1/3/2027 --items '2x11 12'
expect_text printed 'R$ 14,00'

expect_exit 3 "$PROGRAM" write prices.csv offers.csv out
expect_text printed 'already exists'

expect_exit 2 "$PROGRAM" write missing.csv offers.csv other
expect_text printed 'no such file or folder'

expect_exit 0 "$PROGRAM" --help
expect_text printed usage
