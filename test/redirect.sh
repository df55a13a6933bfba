#!/bin/sh
# Has the shell send the table of the built program, $PROGRAM, to a file. A simulated machine can't.
set -eu

mkdir mice
printf 'time,x,y\n0,0,0\n1,1,1\n' > mice/a.csv
: > mice/empty.csv
echo '{}' > design.json

# Neither recording is scored, so the exit code is 1.
print_table() {
  code=0
  "$PROGRAM" "$@" --table 2> /dev/null || code=$?
  [ "$code" = 1 ]
}

print_table design.json mice > expected
grep -q '^empty.csv,unreadable: the file is empty' expected

# The shell makes the file, empty, before the program lists the folder.
print_table design.json mice > mice/results.csv
diff expected mice/results.csv
