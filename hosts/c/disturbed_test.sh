#!/bin/sh
# Tests that what's done to the runner that's given as $1 doesn't change its verdict.
set -eu
runner=$1
folder=$(mktemp -d)
trap 'rm -r "$folder"' EXIT

table=$folder/table
empty=$folder/empty
for n in $(seq 10); do echo "7 x $n = $((7 * n))"; done > "$table"
: > "$empty"

# Runs the runner with the redirections in $2, and compares its exit code with $1.
exits_with() {
  wanted=$1 streams=$2
  shift 2
  status=0
  eval 'timeout 60 "$runner" "$@"' "$streams" || status=$?
  [ "$status" = "$wanted" ] || { echo "exit code $status, and not $wanted: $* $streams"; exit 1; }
}

# Whichever streams are closed, the verdict is the same, even for a program that uses the others.
for input in '< /dev/null' '<&-'; do
  for output in '> /dev/null' '>&-'; do
    for errors in '2> /dev/null' '2>&-'; do
      streams="$input $output $errors"
      for start in : cat 'echo debug >&2'; do
        exits_with 0 "$streams" "$table" sh -ec "$start; cat $table"
        exits_with 0 "$streams" "$empty" sh -ec "$start"
        exits_with 1 "$streams" "$table" sh -ec "$start; sed 4d $table"
        exits_with 1 "$streams" "$empty" sh -ec "$start; echo wrong"
        exits_with 1 "$streams" "$table" sh -ec "$start; cat $table; yes"
      done
      exits_with 2 "$streams" "$table" ./absent
    done
  done
done

# A closed input isn't an empty expected text.
exits_with 2 '<&- 2>&-' /dev/stdin true

# Nor does it matter if the runner's output is closed at the other end.
mkfifo "$folder/pipe"
unread='8<> "$folder/pipe" > "$folder/pipe" 8<&-'
exits_with 0 "$unread" "$table" cat "$table"
exits_with 1 "$unread" "$table" sed 4d "$table"

numbers=$folder/numbers
seq 30000 > "$numbers"

# The tests below mostly sleep, so they run side by side. Each one that fails says why in this file.
trouble=$folder/trouble
: > "$trouble"

# Runs the command in the background, and compares what it prints with $1.
prints() {
  wanted=$1
  shift
  { printed=$("$@" 2>&1) || :; [ "$printed" = "$wanted" ] || echo "$*: $printed" >> "$trouble"; } &
}

# Runs the runner, pauses it for three seconds after half a second, and prints its exit code too.
paused() {
  "$runner" "$@" < /dev/null &
  sleep 0.5
  kill -STOP $!
  sleep 3
  kill -CONT $!
  wait $! && echo 0 || echo $?
}

# This writes a line at a time, so the runner often finds nothing to read.
count='n=0; while [ $((n += 1)) -le 30000 ]; do echo $n; done'
prints 'Passed.
0' paused --seconds 2 "$numbers" sh -c "sleep 1; $count"
prints 'Line 1: 30000 missing lines, starting with "1" (line 1 of the expected text)
Stopped: the program ran out of time.
Not passed.
1' paused --seconds 2 "$numbers" sleep 30

# Runs the runner, and reads nothing for three seconds. Prints the count of lines, and the last two.
read_slowly() {
  timeout 60 "$runner" "$@" < /dev/null | { sleep 3; awk '{ a = b; b = $0 } END { print NR, a, b }'; }
}

untidy='n=0; while [ $((n += 1)) -le 30000 ]; do case $n in *0) echo "$n ";; *) echo $n;; esac; done'
last_hint='Line 30000, column 6: misspelled, "30000 " should be "30000"'
prints "3001 $last_hint Not passed." read_slowly --seconds 2 "$numbers" sh -c "$untidy"

# The program pauses the runner itself, so the pause can come at any stage. It's longer than the
# limit, whether it's all at once or in short pieces, and the program has its own time left after it.
stop='kill -STOP $PPID; sleep 1.5; kill -CONT $PPID'
stutter='for n in $(seq 30); do kill -STOP $PPID; sleep 0.05; kill -CONT $PPID; sleep 0.001; done'
timed() { timeout 20 "$runner" --seconds 1 "$@" < /dev/null; }
for pause in "$stop" "$stutter"; do
  for program in "$pause; sleep 0.1; seq 30000" "seq 9; $pause; sleep 0.1; seq 10 30000" \
      "seq 30000; $pause; sleep 0.1" "seq 30000; exec >&-; $pause; sleep 0.1"; do
    prints 'Passed.' timed "$numbers" sh -c "$program"
    prints 'Stopped: the program ran out of time.
Passed.' timed "$numbers" sh -c "$program; sleep 30"
  done
done

# The time before a pause still counts after it, and resuming a runner that isn't paused gains nothing.
for program in "sleep 0.7; $stop; sleep 0.7" 'while kill -CONT $PPID; do sleep 0.005; done'; do
  prints 'Stopped: the program ran out of time.
Passed.' timed "$empty" sh -c "$program"
done

# Likewise, the program has its time left after a slow reader, and no more.
untidy='seq 30000 | sed "s/0$/0 /"'
prints "3001 $last_hint Not passed." read_slowly --seconds 2 "$numbers" sh -c "$untidy; sleep 0.5"
prints '3002 Stopped: the program ran out of time. Not passed.' \
  read_slowly --seconds 1 "$numbers" sh -c "$untidy; sleep 30"

wait
diff -u /dev/null "$trouble"
