#!/bin/sh
# Converts a large folder by many answers, in the shapes that could take quadratic or exponential
# time. The answers are inside the folder.
set -eu

# Writes the folder $1. $2 is the keys' suffix, and $3 is the decimal point, or nothing.
generate() {
  mkdir "$1"
  awk -v dir="$1" -v suffix="$2" -v point="$3" 'BEGIN {
    answers = dir "/answers.yaml"
    for (n = 1; n <= 100; n++) printf "item%d_fee%s: 1%s25\n", n, suffix, point > (dir "/shared.yaml")
    print "- {file: shared.yaml, currency: USD}" > answers
    for (n = 1; n <= 1000; n++) {
      file = dir "/merchant" n ".yaml"
      printf "include: shared.yaml\nfee%s: 1%s30\n", suffix, point > file
      close(file)
      printf "- {file: merchant%d.yaml, currency: USD}\n", n > answers
    }

    for (n = 0; n < 25000; n++) {
      printf "- {fee%s: 1%s50}\n", suffix, point > (dir "/items.yaml")
      printf "- {file: items.yaml, at: %d.fee, currency: EUR}\n", n > answers
      printf "- {input: {currency: KWD}, expected_fee%s: 1%s125}\n", suffix, point > (dir "/cases.yaml")
    }
    print "- {file: cases.yaml, currency: example}" > answers

    for (n = 0; n < 80; n++) {
      file = dir "/branch" n ".yaml"
      below = n - n % 2 + 2
      printf "fee%s: 1%s00\n", suffix, point > file
      if (below < 80) printf "a: !include branch%d\nb: !include branch%d\n", below, below + 1 > file
      close(file)
      printf "- {file: branch%d.yaml, currency: USD}\n", n > answers
    }
  }'
}

generate settings "" .
generate expected _minor ""
printf 'USD: 2\nEUR: 2\nKWD: 3\n' > places.yaml
"$PROGRAM" settings --table places.yaml --answers settings/answers.yaml > report
diff -r expected settings
test "$(tail -n 1 report)" = "Converted 51,180 amounts in 1,083 files, leaving 0 to look at."
"$PROGRAM" settings --table places.yaml --answers settings/answers.yaml > report
test "$(cat report)" = "Converted 0 amounts in 0 files, leaving 0 to look at."
