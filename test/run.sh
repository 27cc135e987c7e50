#!/bin/sh
# Tries the built program, $PROGRAM, on real files and pipes. It runs in an empty folder.
set -eu

cat > stays.csv <<END
animal,herd,paddock,arrived,left
A1,Alder,Creek,2026-03-02,2026-03-03
B1,Birch,Creek,2026-03-05,2026-03-06
END

"$PROGRAM" stays.csv --sick A1 --linger 1 > out
grep -qxF 'No possible contacts.' out

cat stays.csv | "$PROGRAM" - --sick A1 --linger 2 > out
grep -qxF 'Birch  B1      2026-03-05  A1 > B1 (Creek, 2026-03-05)' out

# Standard input may be a file, and is read from where the shell left it.
"$PROGRAM" - --sick A1 --linger 2 < stays.csv | cmp - out
(echo 'A title'; cat stays.csv) > titled.csv
(read -r _; "$PROGRAM" - --sick A1 --linger 2) < titled.csv | cmp - out

# Each named pipe is opened once, and read in its turn.
mkfifo first second
(head -n 2 stays.csv > first; sed 2d stays.csv > second) &
"$PROGRAM" first second --sick A1 --linger 2 | cmp - out
wait

# A pipe can't be read again, so its bad row has to be reported from the one reading.
(sed 's/2026-03-06/2026-03-04/' stays.csv > first) &
code=0
timeout 20 "$PROGRAM" first --sick A1 --linger 2 2> err || code=$?
wait
[ "$code" = 1 ]
grep -qxF 'pasture: first:3: "left" is before "arrived"' err

# Output that couldn't be written must not look like a success, or like a crash.
if [ -w /dev/full ]; then
  trace='stays.csv --sick A1 --linger 2'
  for arguments in "$trace" "$trace --herds-only" --help -h; do
    code=0
    "$PROGRAM" $arguments > /dev/full 2> err || code=$?
    [ "$code" = 3 ]
    grep -qF 'the output is incomplete' err
  done
fi
