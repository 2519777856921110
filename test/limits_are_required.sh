#!/bin/sh
# Exits with 1 if a program can read packed bytes without giving a limit on bytes.

mkdir -p tmp
program=tmp/without_max_bytes.stet
trap 'rm -f $program' EXIT
status=0

expect_refusal() {
  printf 'import orderless\n\nfn main() { _ = orderless.%s([0], max_items: 1) }\n' "$1" > $program
  if ! stet check $program 2>&1 | grep -q 'error: .*max_bytes'; then
    echo "$1 doesn't require max_bytes"
    status=1
  fi
}

expect_refusal decode
expect_refusal Reader.new
exit $status
