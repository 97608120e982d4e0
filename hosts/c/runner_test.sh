#!/bin/sh
# Tests the runner that's given as $1, with shell commands for students' programs.
set -eu
runner=$1
folder=$(mktemp -d)
trap 'rm -r "$folder"' EXIT

# Each expected file is named for what it holds, and no test changes one.
one=$folder/one one_to_three=$folder/one_to_three hi_bye=$folder/hi_bye
a_alef_1=$folder/a_alef_1 upper_case=$folder/upper_case zero_byte=$folder/zero_byte
echo 1 > "$one"
seq 3 > "$one_to_three"
printf 'Hi\nBye\n' > "$hi_bye"
echo 'a أ 1' > "$a_alef_1"
echo --CASE > "$upper_case"
printf 'a\000b\n' > "$zero_byte"

# Runs the runner, and compares its exit code with $1 and what it prints with standard input.
check() {
  wanted=$1
  shift
  status=0
  timeout 60 "$runner" "$@" > "$folder/printed" 2>&1 < /dev/null || status=$?
  diff -u - "$folder/printed"
  [ "$status" = "$wanted" ] || { echo "exit code $status, and not $wanted: $*"; exit 1; }
}

echo 'Passed.' | check 0 "$one_to_three" seq 3
echo 'Passed.' | check 0 --arabic-digits "$one_to_three" printf '١\n٢\n٣\n'
check 1 "$one_to_three" printf '1\n٢\n3\n' <<END
Line 2, column 1: misspelled, "٢" should be "2"
Not passed.
END
check 1 "$one_to_three" yes again <<END
Line 1: 344 extra lines, starting with "again"
Stopped: the output keeps repeating.
Not passed.
END
check 1 "$one_to_three" seq 1000000000000 <<END
Line 4: 12773 extra lines, starting with "4"
Stopped: the output is far too long.
Not passed.
END

check 1 --arabic-digits examples/times_table.txt sh examples/student.sh <<END
Line 2: missing line "7 x 1 = 7" (line 2 of the expected text)
Line 6: swapped with line 7, so "7 x 7 = 49" comes before "7 x 6 = 42"
Line 8: extra line "debug"
Line 12, column 2: misspelled, "Dne" should be "Done"
Not passed.
END

echo 'runner: ./absent: No such file or directory' | check 2 "$one_to_three" ./absent
echo 'runner: absent.txt: No such file or directory' | check 2 absent.txt seq 3

# A program that crashes or runs out of time is marked on what it has printed.
check 0 "$hi_bye" sh -c 'echo Hi; echo Bye; ulimit -c 0; kill -11 $$' <<END
The program crashed (signal 11).
Passed.
END
check 1 --seconds 1 "$hi_bye" sh -c 'echo Hi; while :; do :; done' <<END
Line 2: missing line "Bye" (line 2 of the expected text)
Stopped: the program ran out of time.
Not passed.
END

# Any signal is a crash, even the one that the runner stops programs with, and no exit code is.
for signal in 6 8 9 11 15; do
  check 1 "$hi_bye" sh -c "echo Hi; ulimit -c 0; kill -$signal \$\$" <<END
Line 2: missing line "Bye" (line 2 of the expected text)
The program crashed (signal $signal).
Not passed.
END
done
echo 'Passed.' | check 0 "$hi_bye" sh -c 'echo Hi; echo Bye; exit 139'
echo 'Passed.' | check 0 --seconds 5 "$hi_bye" sh -c 'echo Hi; sleep 1; echo Bye; exec >&-; sleep 1'

# There's one reason for an end. A crash comes before running out of time, and a cut before a crash.
check 0 --seconds 1 "$hi_bye" sh -c 'echo Hi; echo Bye; sleep 5 & ulimit -c 0; kill -11 $$' <<END
The program crashed (signal 11).
Passed.
END
check 1 "$hi_bye" sh -c 'yes again & ulimit -c 0; kill -11 $$' <<END
Line 1: 344 extra lines, starting with "again"
Stopped: the output keeps repeating.
Not passed.
END

# Fails unless the command, and all that it starts, ends after $1 seconds and less than three more.
takes() {
  least=$1
  shift
  start=$(date +%s)

  # Each process inherits this pipe, so it stays open until they've all ended.
  { "$@" 9>&1 || echo 'failed'; } | cat > "$folder/trouble"
  taken=$(($(date +%s) - start))
  diff -u /dev/null "$folder/trouble"
  [ "$taken" -ge "$least" ] && [ "$taken" -lt $((least + 3)) ] || { echo "$taken s: $*"; exit 1; }
}

# However a program stalls, it's stopped on time, along with anything that it has started.
for stall in 'sleep 30; :' 'exec >&-; sleep 30; :' 'trap "" TERM; sleep 30; :' 'kill -STOP $$' \
    'sleep 30 &'; do
  takes 1 check 0 --seconds 1 "$hi_bye" sh -c "echo Hi; echo Bye; $stall" <<END
Stopped: the program ran out of time.
Passed.
END
done
takes 10 check 1 "$hi_bye" sh -c 'printf H; sleep 5; printf i; sleep 30' <<END
Line 2: missing line "Bye" (line 2 of the expected text)
Stopped: the program ran out of time.
Not passed.
END

# Stopping the runner stops the program too.
takes 1 sh -c '"$0" "$1" sleep 30 & sleep 1; kill $!' "$runner" "$hi_bye"

# A signal that was ignored when the runner started, as by nohup, stops neither.
(trap '' HUP; "$runner" "$hi_bye" sh -c 'sleep 0.2; kill -HUP $PPID; echo Hi; echo Bye') | grep -qx 'Passed.'

echo 'Passed.' | check 0 --seconds 3600 --arabic-digits "$one" echo ١
echo 'Passed.' | check 0 --arabic-digits --seconds 1 "$one" echo ١

echo 'Passed.' | check 0 --case --seconds 5 --line-ends "$hi_bye" printf 'HI \nbye'
check 1 --line-ends "$hi_bye" printf 'HI \nbye' <<END
Line 1, column 2: misspelled, "HI" should be "Hi"
Line 2, column 1: misspelled, "bye" should be "Bye"
Not passed.
END
check 1 --line-ends "$hi_bye" sh -c 'printf Hi; while :; do printf "%100s" ""; done' <<END
Line 1: too many spaces or marks
Stopped: the output is far too long.
Not passed.
END

echo 'Passed.' | check 0 --empty-lines --seconds 5 --case "$hi_bye" printf 'HI\n\nbye\n\n'
check 1 --case "$hi_bye" printf 'HI\n\nbye\n\n' <<END
Line 2: extra line ""
Line 4: extra line ""
Not passed.
END
check 1 --empty-lines "$hi_bye" printf '\nBye\n\nHi\n' <<END
Line 2: swapped with line 4, so "Bye" comes before "Hi"
Not passed.
END
check 1 --empty-lines "$hi_bye" yes '' <<END
Line 1: too many empty lines
Stopped: the output is far too long.
Not passed.
END

# Each option allows its own difference, and no other option does.
all='--arabic-writing --case --empty-lines --spacing --arabic-digits --line-ends'
for pair in '--arabic-writing=a ا 1' '--case=A أ 1' '--spacing=a  أ 1' '--arabic-digits=a أ ١' \
    '--line-ends=a أ 1 ' '--empty-lines=a أ 1
'; do
  option=${pair%%=*}
  echo 'Passed.' | check 0 "$option" "$a_alef_1" echo "${pair#*=}"
  "$runner" ${all%"$option"*} ${all#*"$option"} "$a_alef_1" echo "${pair#*=}" | grep -qx 'Not passed.'
done
echo 'Passed.' | check 0 $all "$a_alef_1" echo 'A  ا ١ '

# An option after the program's name belongs to the program.
check 1 "$upper_case" printf '%s\n' --case <<END
Line 1, column 3: misspelled, "--case" should be "--CASE"
Not passed.
END

# A zero byte doesn't end the expected text, the output or a hint.
echo 'Passed.' | check 0 "$zero_byte" printf 'a\000b\n'
check 1 "$zero_byte" printf 'a\000c\n' <<'END'
Line 1, column 3: misspelled, "a\u{0000}c" should be "a\u{0000}b"
Not passed.
END

usage='usage: runner [--arabic-digits] [--line-ends] [--spacing] [--case] [--arabic-writing]'
usage="$usage [--empty-lines] [--seconds N] EXPECTED_FILE PROGRAM [ARGUMENT...]"
echo "$usage" | check 2 "$one"
echo "$usage" | check 2 --seconds
echo "$usage" | check 2 --seconds 1 "$one"
for seconds in 0 3601 -1 +1 ' 1' 1.5 1s '' 4294967297 18446744073709551617; do
  echo "$usage" | check 2 --seconds "$seconds" "$one" echo 1
done
