#!/bin/sh
# Runs the built program, $PROGRAM, in an empty folder.
set -eu

cat > script <<END
scanners ann bob
offline bob
count ann A1 amox 40 09:00..09:05
withdraw bob A1 amox 5 08:50..09:20
END

"$PROGRAM" run script > from_file
grep -qxF '  A1  amox  35..40' from_file
"$PROGRAM" run < script > from_input
diff from_file from_input

if [ -w /dev/full ]; then
  code=0
  "$PROGRAM" run script > /dev/full 2> err || code=$?
  [ "$code" = 3 ]
  grep -qF 'output was lost' err
fi
