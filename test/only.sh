#!/bin/sh
# Converts half of a large folder's markets, each named by its own --only, and then the rest. Every
# market overrides the shared `fee`, which has to wait until all of them are chosen.
set -eu

# Writes the folder $1. Amounts are converted in the markets up to number $2, and `fee` is converted
# if $3 is 1.
generate() {
  mkdir "$1"
  awk -v dir="$1" -v last="$2" -v are_all_done="$3" 'BEGIN {
    fee = are_all_done ? "fee_minor: 130" : "fee: 1.30"
    printf "currency: USD\n%s\n", fee > (dir "/shared.yaml")
    for (n = 1; n <= 2000; n++) {
      file = dir "/market" n ".yaml"
      printf "include: shared.yaml\n%s\ncases:\n", fee > file
      amount = n <= last ? "amount_minor: 250" : "amount: 2.50"
      for (item = 0; item < 50; item++) printf "- %s\n", amount > file
      close(file)
    }
  }'
}

generate settings 0 0
generate half 1000 0
generate whole 2000 1
printf 'USD: 2\n' > places.yaml
only=$(awk 'BEGIN { for (n = 1; n <= 1000; n++) print "--only market" n ".yaml" }')

code=0
"$PROGRAM" settings --table places.yaml $only > report || code=$?
test "$code" = 1
diff -r half settings
test "$(tail -n 1 report)" = "Converted 50,000 amounts in 1,000 files, leaving 1,000 to look at."

"$PROGRAM" settings --table places.yaml --only . > report
diff -r whole settings
test "$(tail -n 1 report)" = "Converted 52,001 amounts in 2,001 files, leaving 0 to look at."
