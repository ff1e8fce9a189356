#!/bin/sh
# Runs the built program, $PROGRAM, with the Python that ships beside it.
set -eu

cat > tickets.csv <<'END'
id,people_affected,manual_priority,staff_priority,text
a,1,,low,The download is slow
b,1,critical,,Not urgent
END

"$PROGRAM" triage tickets.csv > out
diff - out <<'END'
ticket  old       new       why
a       normal    low       word boundaries (normal to low)
b       critical  critical  set by hand
END

code=0
"$PROGRAM" triage missing.csv 2> err || code=$?
test "$code" = 2
grep -q 'no such file or folder' err

if [ -w /dev/full ]; then
  code=0
  "$PROGRAM" triage tickets.csv > /dev/full 2> err || code=$?
  test "$code" = 3
  grep -q 'the output is incomplete' err
fi
