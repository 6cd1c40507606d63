#!/bin/sh
# Runs the demo with and without --repeats and --hints, on odd logs, and with bad arguments.
set -eu

folder=$(mktemp -d)
trap 'rm -r "$folder"' EXIT
stet build demo/main.stet --dev -o "$folder/demo"

groups() {
  printf 'DELETE FROM t WHERE a = 1\nDELETE FROM t WHERE a = 2 OR a = 3\n' | "$folder/demo" "$@"
}

test "$(groups postgres --repeats)" = "$(printf '2\tDELETE FROM t WHERE a = ?')"
test "$(groups postgres)" = "$(printf '1\tDELETE FROM t WHERE a = ?\n1\tDELETE FROM t WHERE a = ? OR a = ?')"

hinted_groups() {
  printf 'SELECT /*+ BKA(t) */ a FROM t\nSELECT a FROM t\n' | "$folder/demo" mysql "$@"
}

for options in "" "--repeats"; do
  test "$(hinted_groups $options)" = "$(printf '2\tSELECT a FROM t')"
done

for options in "--hints" "--hints --repeats" "--repeats --hints"; do
  test "$(hinted_groups $options)" = "$(printf '1\tSELECT /*+ bka(t) */ a FROM t\n1\tSELECT a FROM t')"
done

test "$(groups postgres --hints)" = "$(groups postgres)"
test "$(groups postgres --hints --repeats)" = "$(groups postgres --repeats)"
test "$(groups postgres --repeats --hints)" = "$(groups postgres --repeats)"

titled() {
  printf "SELECT * FROM t WHERE title = '$1' AND password = 'hunter2'\n" | "$folder/demo" mysql
}

# In Shift-JIS, the second byte of 表 is a backslash.
test "$(titled '\225\134')" = "$(printf '1\tSELECT * FROM t WHERE title = ?')"
test "$(titled '表')" = "$(printf '1\tSELECT * FROM t WHERE title = ? AND password = ?')"

# An empty line or a comment makes no group, and the last line needs no line break.
printf 'SELECT b\r\n\r\n-- only a comment\nSELECT 1\nselect 2;' | "$folder/demo" sqlite > "$folder/groups"
printf '2\tSELECT ?\n1\tSELECT b\n' | diff - "$folder/groups"

"$folder/demo" sqlite < /dev/null > "$folder/groups" 2>&1
test ! -s "$folder/groups"

for arguments in "" "--repeats" "--repeats postgres" "postgres --repeat" "postgres --repeats more" \
  "--hints" "--hints mysql" "mysql --hints --hints" "mysql --hints --repeats more"; do
  status=0
  "$folder/demo" $arguments < /dev/null 2> /dev/null || status=$?
  test "$status" = 2
done
