#!/bin/sh
# Runs the demo with and without --repeats.
set -eu

folder=$(mktemp -d)
trap 'rm -r "$folder"' EXIT
stet build demo/main.stet --dev -o "$folder/demo"

groups() {
  printf 'DELETE FROM t WHERE a = 1\nDELETE FROM t WHERE a = 2 OR a = 3\n' | "$folder/demo" "$@"
}

test "$(groups postgres --repeats)" = "$(printf '2\tDELETE FROM t WHERE a = ?')"
test "$(groups postgres)" = "$(printf '1\tDELETE FROM t WHERE a = ?\n1\tDELETE FROM t WHERE a = ? OR a = ?')"

for arguments in "" "--repeats" "--repeats postgres" "postgres --repeat" "postgres --repeats more"; do
  status=0
  "$folder/demo" $arguments < /dev/null 2> /dev/null || status=$?
  test "$status" = 2
done
