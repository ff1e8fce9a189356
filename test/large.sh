#!/bin/sh
# Runs the built program on many tickets, and on single tickets that would show up quadratic work.
set -eu
header=id,people_affected,manual_priority,staff_priority,text

awk -v header="$header" 'BEGIN {
  print header
  for (n = 0; n < 30000; n++) print n ",1,,low,The download is not urgent"
}' > many.csv

test "$("$PROGRAM" triage many.csv | grep -c 'negation (normal to low)')" = 30000
"$PROGRAM" compare many.csv > out
grep -q '^new  *30000  *0  *0  *0$' out

awk -v header="$header" 'BEGIN {
  print header
  printf "repeated,1,,low,not"
  for (n = 0; n < 300000; n++) printf " urgent"
  printf "\nquoted,1,,normal,\"down"
  for (n = 0; n < 300000; n++) printf "\n"
  for (n = 0; n < 300000; n++) print "> outage"
  printf "\"\nheaders,1,,high,\""
  for (n = 0; n < 300000; n++) print "Subject: outage"
  printf "\"\nwrapped,1,,high,\""
  for (n = 0; n < 75000; n++) print "Subject: outage\n in the East wing\n<a@example.com>\nX-Mailer: Post"
  print "\""
}' > long.csv

"$PROGRAM" triage long.csv > out
diff - out <<'END'
ticket    old   new     why
repeated  high  low     negation (high to low)
quoted    high  normal  quoted mail (high to normal)
headers   high  high    unchanged
wrapped   high  high    unchanged
END

test "$("$PROGRAM" explain long.csv repeated | grep -c negated)" = 300000
"$PROGRAM" compare long.csv > out
grep -q '^new  *4  *0  *0  *0$' out

# A desk's 500 rows all begin with the same word, and each ticket says two of them.
awk 'BEGIN {
  print "phrase,topic,points"
  for (n = 0; n < 500; n++) printf "printer %d,own %c%c,3\n", n, 97 + n % 25, 97 + int(n / 25)
}' > desk.csv

awk -v header="$header" 'BEGIN {
  print header
  for (n = 0; n < 20000; n++) {
    print n ",1,,high,Not urgent but printer " n % 500 " and printer " (n + 1) % 500 " have jammed"
  }
}' > printers.csv

"$PROGRAM" triage printers.csv --phrases desk.csv > out
test "$(grep -c 'desk phrases (low to high)' out)" = 20000
"$PROGRAM" compare printers.csv --phrases desk.csv > out
test "$(grep -c '^printer [0-9]*  *80  *0  *80  helps$' out)" = 1000

# The same, with one of the two in the subject.
awk -v header="$header" 'BEGIN {
  print header ",subject"
  for (n = 0; n < 20000; n++) {
    print n ",1,,high,Not urgent but printer " n % 500 " has jammed,Printer " (n + 1) % 500
  }
}' > printer_subjects.csv

"$PROGRAM" compare printer_subjects.csv --phrases desk.csv > out
grep -q '^subject  *20000  *0  *20000  helps$' out
test "$(grep -c '^printer [0-9]*  *80  *0  *80  helps$' out)" = 1000

awk -v header="$header" 'BEGIN {
  print header ",subject"
  printf "repeated,1,,normal,Hello,urgent"
  for (n = 1; n < 300000; n++) printf " urgent"
  printf "\ntagged,1,,low,Hello,"
  for (n = 0; n < 300000; n++) printf "[desk] "
  print "Re: outage"
  printf "marks,1,,low,Hello,"
  for (n = 0; n < 100000; n++) printf "a re: re[2] "
  print "(was: outage)"
}' > subjects.csv

"$PROGRAM" triage subjects.csv > out
diff - out <<'END'
ticket    old  new     why
repeated  low  normal  subject (low to normal)
tagged    low  low     unchanged
marks     low  low     unchanged
END

test "$("$PROGRAM" explain subjects.csv repeated | grep -c '^subject .*scores once$')" = 299999
"$PROGRAM" compare subjects.csv > out
grep -q '^new  *3  *0  *0  *0$' out

# One clause turns at each of a desk's phrases, and one thread has a wrapped heading over each quote.
printf 'phrase,topic,points\nsince the update,fault,3\n' > since.csv
awk -v header="$header" 'BEGIN {
  print header
  printf "turns,1,,normal,"
  for (n = 0; n < 75000; n++) printf "no outage since the update "
  printf "\nthread,1,,normal,\""
  for (n = 0; n < 75000; n++) print "On 4 Jan, Ann <a@example.com\n<mailto:a@example.com>> wrote:\n> outage"
  print "Urgent\""
}' > turns.csv

"$PROGRAM" triage turns.csv --phrases since.csv > out
diff - out <<'END'
ticket  old   new     why
turns   high  normal  negation (high to low), desk phrases (low to normal)
thread  high  normal  quoted mail (high to normal)
END
