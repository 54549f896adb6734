#!/bin/sh
# Runs large files that are full of marks, in the shapes that could take quadratic time.
set -eu

mkdir settings
awk -v count=25000 'BEGIN {
  file = "settings/heading.yaml"
  for (n = 1; n <= count; n++) printf "# %d cents\n\n", n > file
  for (n = 1; n <= count; n++) printf "- fee: %d USD\n", n > file

  file = "settings/parent.yaml"
  print "currency: USD" > file
  for (n = 1; n <= count; n++) printf "# %d cents\n", n > file
  print "cases:" > file
  for (n = 1; n <= count; n++) printf "- fee: %d\n", n > file

  for (n = 1; n <= count; n++) printf "- fee: %d USD  # or %d%%\n", n, n > "settings/lines.yaml"

  file = "settings/documents.yaml"
  print "note: none" > file
  for (n = 1; n <= count; n++) printf "---\n# All in cents\ncurrency: USD\nfee: %d\n", n > file

  file = "settings/one_line.json"
  printf "[" > file
  for (n = 1; n <= count; n++) printf "{\"fee\": \"%d USD\" /* or %d%% */}, ", n, n > file
  printf "null]" > file
}'

cp -r settings expected
echo 'USD: 2' > places.yaml
status=0
"$PROGRAM" settings --table places.yaml > report || status=$?
test "$status" = 1
diff -r expected settings
test "$(tail -n 1 report)" = "Converted 0 amounts in 0 files, leaving 125,000 to look at."
