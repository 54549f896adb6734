#!/bin/sh
# Tests the output and exit codes of the built program, $PROGRAM. It runs in an empty folder.
set -eu

# Runs a command, saves what it prints in the files out and err, and checks its exit code.
expect_exit() {
  expected_code=$1
  shift
  code=0
  "$@" > out 2> err || code=$?
  if [ "$code" != "$expected_code" ]; then
    echo "$*: expected exit code $expected_code, but got $code: $(cat err)"
    exit 1
  fi
}

expect_text() {
  grep -qF -- "$2" "$1" || { echo "expected '$2' in $1, but got: $(cat "$1")"; exit 1; }
}

mkdir settings
printf 'USD: 2\n' > places.yaml
printf 'currency: USD\nfee: 0.30\n' > settings/fees.yaml
printf 'currency: USD\nfee_minor: 30\n' > expected
cp settings/fees.yaml outside.yaml
cp settings/fees.yaml original
ln -s ../outside.yaml settings/link.yaml
chmod 640 settings/fees.yaml

# A file keeps its permissions, and a link doesn't lead the command out of its folder.
expect_exit 0 "$PROGRAM" settings --table places.yaml
diff expected settings/fees.yaml
diff original outside.yaml
expect_text err 'link.yaml is a link'
ls -l settings/fees.yaml > listing
expect_text listing '-rw-r-----'

# Nor is an include of that link passed over.
printf 'include: link\n' > settings/user.yaml
expect_exit 2 "$PROGRAM" settings --table places.yaml
expect_text err "link isn't one of the files being read"

expect_exit 2 "$PROGRAM" missing --table places.yaml
expect_text err 'no such file or folder'

expect_exit 0 "$PROGRAM" --help
expect_text out usage
