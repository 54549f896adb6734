#!/bin/sh
# Runs large files of examples with unclear amounts, in the shapes that could take quadratic time.
set -eu

mkdir settings
awk -v count=25000 'BEGIN {
  file = "settings/cases.yaml"
  print "currency: USD\nyen: &yen\n  lines:" > file
  for (n = 1; n <= count; n++) printf "  - {amount_minor: %d JPY, fee: %d}\n", n, n > file
  print "cases:" > file
  for (n = 1; n <= count; n++) printf "- {input: *yen, expected: {fee: %d}}\n", n > file

  file = "settings/one_block.yaml"
  print "currency: USD" > file
  for (n = 1; n <= count; n++) printf "input%d: {currency: JPY}\noutput%d_fee: 1\n", n, n > file
}'

cp -r settings expected
printf 'USD: 2\nJPY: 0\n' > places.yaml
status=0
"$PROGRAM" settings --table places.yaml > report || status=$?
test "$status" = 1
diff -r expected settings
test "$(grep -c 'its currency is unclear: USD .* or JPY' report)" = 75000
