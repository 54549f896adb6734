#!/bin/sh
# Converts a large folder, and compares every file with what it should become.
set -eu

# Writes the folder $1. $2 is the keys' suffix, and $3 is the decimal point, or nothing.
generate() {
  mkdir "$1"
  awk -v dir="$1" -v suffix="$2" -v point="$3" 'BEGIN {
    for (n = 1; n <= 100; n++) printf "item%d_fee%s: %d%s25\n", n, suffix, n, point > (dir "/shared.yaml")

    for (n = 1; n <= 1000; n++) {
      file = dir "/merchant" n ".yaml"
      printf "include: shared.yaml\ncurrency: USD\ncard:\n  percent: 2.9\n" > file
      printf "  fixed%s: %d%s30\n", suffix, n, point > file
      close(file)
    }

    for (n = 1; n <= 100000; n++) {
      printf "- currency: EUR\n  amount%s: %d%s50  # case\n", suffix, n, point > (dir "/cases.yaml")
    }

    for (n = 1; n <= 20000; n++) printf "merchant%d: USD\n", n > (dir "/home_currencies.yaml")

    file = dir "/one_line.json"
    printf "{\"currency\": \"KWD\", \"cases\": [" > file
    for (n = 1; n <= 100000; n++) printf "{\"fee%s\": %d%s125}, ", suffix, n, point > file
    printf "null]}" > file
  }'
}

generate settings "" .
generate expected _minor ""
printf 'USD: 2\nEUR: 2\nKWD: 3\n' > places.yaml
"$PROGRAM" settings --table places.yaml > report
diff -r expected settings
test "$(tail -n 1 report)" = "Converted 201,100 amounts in 1,003 files, leaving 0 to look at."
