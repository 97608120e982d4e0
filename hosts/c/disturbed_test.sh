#!/bin/sh
# Tests that what's done to the runner that's given as $1 doesn't change its verdict.
set -eu
runner=$1
folder=$(mktemp -d)
trap 'rm -r "$folder"' EXIT

table=$folder/table
empty=$folder/empty
for n in $(seq 10); do echo "7 x $n = $((7 * n))"; done > "$table"
: > "$empty"

# Runs the runner with the redirections in $2, and compares its exit code with $1.
exits_with() {
  wanted=$1 streams=$2
  shift 2
  status=0
  eval 'timeout 60 "$runner" "$@"' "$streams" || status=$?
  [ "$status" = "$wanted" ] || { echo "exit code $status, and not $wanted: $* $streams"; exit 1; }
}

for streams in '>&-' '>&- <&-' '>&- 2>&-' '>&- <&- 2>&-'; do
  exits_with 0 "$streams" "$table" cat "$table"
  exits_with 1 "$streams" "$table" sed 4d "$table"
  exits_with 1 "$streams" "$empty" echo wrong
done

# Whichever streams are closed, the verdict is the same, even for a program that uses the others.
for input in '< /dev/null' '<&-'; do
  for output in '> /dev/null' '>&-'; do
    for errors in '2> /dev/null' '2>&-'; do
      streams="$input $output $errors"
      for start in : cat 'echo debug >&2'; do
        exits_with 0 "$streams" "$table" sh -ec "$start; cat $table"
        exits_with 0 "$streams" "$empty" sh -ec "$start"
        exits_with 1 "$streams" "$table" sh -ec "$start; sed 4d $table"
        exits_with 1 "$streams" "$empty" sh -ec "$start; echo wrong"
        exits_with 1 "$streams" "$table" sh -ec "$start; cat $table; yes"
      done
      exits_with 2 "$streams" "$table" ./absent
    done
  done
done

# A closed input isn't an empty expected text.
exits_with 2 '<&- 2>&-' /dev/stdin true

# Nor does it matter if the runner's output is closed at the other end.
mkfifo "$folder/pipe"
unread='8<> "$folder/pipe" > "$folder/pipe" 8<&-'
exits_with 0 "$unread" "$table" cat "$table"
exits_with 1 "$unread" "$table" sed 4d "$table"
