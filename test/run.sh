#!/bin/sh
# Runs the built program, $PROGRAM, on real files.
set -eu

# Runs the program, saves what it prints in the files out and err, and checks its exit code.
expect_exit() {
  expected_code=$1
  shift
  code=0
  "$PROGRAM" "$@" > out 2> err || code=$?
  if [ "$code" != "$expected_code" ]; then
    echo "$*: expected exit code $expected_code, but got $code: $(cat err)"
    exit 1
  fi
}

expect_text() {
  grep -qF -- "$2" "$1" || { echo "expected '$2' in $1, but got: $(cat "$1")"; exit 1; }
}

# The source is read and never run, and Python's warnings about it aren't shown.
mkdir tool
cat > tool/billing.py <<'END'
open("ran", "w")
print("ran")
def refund(): return "\d" is 1
END
echo 'Where is my refund?' | expect_exit 0 tool
expect_text out '1. refund (billing.py:3)'
test ! -s err
test ! -e ran
test "$(grep -cx ran out)" = 0
test "$(ls -A tool)" = billing.py

# A pipe doesn't hang the search, and a link doesn't lead out of the folder.
mkfifo tool/pipe.py
echo 'def refund_outside(): pass' > outside.py
ln -s ../outside.py tool/link.py
mkdir shared tool/env
ln -s ../shared tool/shared-1.2
ln -s billing.py tool/LICENSE
touch tool/env/pyvenv.cfg
ln -s /bin/sh tool/env/python
expect_exit 1 tool refund
expect_text err "skipped shared-1.2: it's a link"
test "$(wc -l < err)" -eq 3
expect_text err "skipped pipe.py: it isn't a regular file"
expect_text err "skipped link.py: it's a link"
expect_text out 'Searched 1 function in 1 file.'
