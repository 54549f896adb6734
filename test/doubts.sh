#!/bin/sh
# Runs large files of labels, pairs, codes in comments, lookalikes and merged includes.
set -eu

mkdir settings
echo 'card: {fee: 1.005}' > settings/base.yaml
awk -v count=20000 'BEGIN {
  print "us: &us {include: base.yaml, currency: USD}" > "settings/markets.yaml"
  print "fee: &a 5 USD" > "settings/aliases.yaml"
  for (n = 1; n <= count; n++) {
    printf "model%d: percent\nitem%d_fee: %d USD\n", n, n, n > "settings/labels.yaml"
    printf "- {symbol: USDJPY, price: %d USD}\n", n > "settings/symbols.yaml"
    printf "- {from: USD, to: JPY, price: %d USD}\n", n > "settings/pairs.yaml"
    printf "- fee: %d USD  # JPY\n", n > "settings/comments.yaml"
    printf "item%d_fee: *a  # JPY\n", n > "settings/aliases.yaml"
    printf "- variable_fee: %d USD\n", n > "settings/lookalikes.yaml"
    printf "market%d: {<<: *us, card: {fee: %d}}\n", n, n > "settings/markets.yaml"
  }
}'

cp -r settings expected
printf 'USD: 2\nJPY: 0\n' > places.yaml
status=0
"$PROGRAM" settings --table places.yaml > report || status=$?
test "$status" = 1
diff -r expected settings
test "$(tail -n 1 report)" = "Converted 0 amounts in 0 files, leaving 140,002 to look at."
