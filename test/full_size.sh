#!/bin/sh
# Scores a long day through the built program: 500 km with a mark every meter, for eight cars that
# log ten times a second. The expected points are worked out here by hand.
set -eu

cat > route.txt <<END
speed 36 to 500
marks every 0.001
neutral 100.001 to 200
early 2 cap 60
late 1 cap 40
END

# Writes a log of a car that covers a meter in $1 seconds, and starts $2 seconds late.
drive() {
  awk -v pace="$1" -v late="$2" 'BEGIN {
    for (m = 1; m <= 500000; m++) printf "%.3f,%.3f\n", m * pace + late, m / 1000
  }'
}

drive 0.1 0 > punctual.csv
drive 0.1 7 > late.csv
drive 0.1 900 > capped.csv
drive 0.101 0 > drifting.csv
cp capped.csv delayed.csv
head -n 400000 punctual.csv > retired.csv
sed 1001,1029d punctual.csv > gappy.csv
: > absent.csv
printf 'ticket,car,km,seconds,decision\nT1,delayed,0,900,approved\nT1,delayed,0,900,approved\n' > delays

"$PROGRAM" route.txt --delays delays ./*.csv > out

expect_line() {
  grep -qE -- "$1" out || { echo "expected '$1' in:"; cat out; exit 1; }
}

expect_line '^500 km, 500,000 marks \(100,000 neutral\)$'
expect_line '^ +1 +delayed +0 +0 +0 +0$'
expect_line '^ +1 +punctual +0 +0 +0 +0$'

# The gap lasts 3 s. Its first 19 marks cost 2 points each, and its last 10 cost 4.
expect_line '^ +3 +gappy +78 +0 +0 +78$'
expect_line ' late +2800000 +0 +2800000 +0$'
expect_line ' capped +16000000 +0 +16000000 +0$'

# A mark after a log's end costs 60, except in the first 30 s, when the car can't have been that
# early. That saves 20 points at each of 209 marks, and 900 over the next 90.
expect_line ' retired +5994920 +0 +0 +5994920$'
expect_line ' absent +23994920 +0 +0 +23994920$'
expect_line 'miscalibrated odometer, reading about 1.00% high'

# With twenty restarts, lost time only costs in the first stage, and a drift begins again in each.
{ cat route.txt; seq 480 -24 24 | sed 's/^/restart at /'; } > staged.txt
"$PROGRAM" staged.txt --delays delays ./*.csv > out
expect_line '^500 km, 500,000 marks \(100,000 neutral\), 21 stages$'
expect_line '^ +1 +delayed +0 +0 +0 +0$'
expect_line ' late +168000 +0 +168000 +0$'
expect_line '^  Stage 1 from km 0 at 0 s: 168000 points.$'
expect_line '^  Stage 21 from km 480 at 48007 to 48007.1 s: 0 points.$'
expect_line '^  Stage 18 from km 408, not started: 1440000 points.$'
expect_line 'miscalibrated odometer, reading about 1.00% high'

# A car waits for a minute 3 m past each restart. It passes two marks early at each of the 16 that
# aren't neutral. With too short an overshoot, it's late at every mark after each wait.
awk 'BEGIN {
  for (m = 1; m <= 500000; m++) {
    printf "%.3f,%.3f\n", m / 10 + waited, m / 1000
    if (m > 3 && m % 24000 == 3) printf "%.3f,%.3f\n", m / 10 + (waited += 60), m / 1000
  }
}' > waiting.log
{ cat staged.txt; echo overshoot 0.1; } > overshot.txt
"$PROGRAM" overshot.txt waiting.log > out
expect_line ' waiting +1920 +1920 +0 +0$'
expect_line '^  Stage 21 from km 480 at 49200.3 to 49200.4 s: 120 points.$'
{ cat staged.txt; echo overshoot 0.002; } > overshot.txt
"$PROGRAM" overshot.txt waiting.log > out
expect_line ' waiting +15038080 +0 +15038080 +0$'

# Nearly all of the route can be overshoots.
awk 'BEGIN { print "overshoot 0.1"; for (m = 1; m < 499900; m += 101) print "restart at", m / 1000 }' |
  cat route.txt - > overshot.txt
"$PROGRAM" overshot.txt late.csv > out
expect_line ' late +7 +0 +7 +0$'

# Every mark can be a stage of its own.
awk 'BEGIN { for (m = 499999; m > 0; m--) printf "restart at %.3f\n", m / 1000 }' |
  cat route.txt - > staged.txt
"$PROGRAM" staged.txt late.csv > out
expect_line ' late +7 +0 +7 +0$'
test "$(grep -c '^  Stage ' out)" = 500000

# A crew swings by 2.9 s around an odometer that reads 0.1% high, which hides the trend.
awk 'BEGIN {
  for (m = 1; m <= 500000; m++) printf "%.3f,%.3f\n", m * 0.1001 + 2.9 * sin(m / 9000), m / 1000
}' > swinging.log
"$PROGRAM" route.txt swinging.log > out
expect_line 'miscalibrated odometer, reading about 0.10% high'
test "$(grep -cE 'mistakes|uneven' out)" = 0

# A punctual car is logged at each thousandth of a mile, for 300 miles.
cat > miles.txt <<END
speed 36 to 482.8032
marks every 0.001609344
neutral 160.9344 to 321.8688
early 2 cap 60
late 1 cap 40
END
awk 'BEGIN {
  for (n = 1; n <= 300000; n++) printf "%.7f,%.9f\n", n * 0.1609344, n * 0.001609344
}' > miles.log
"$PROGRAM" miles.txt miles.log > out
expect_line '^482.803 km, 300,000 marks \(100,001 neutral\)$'
expect_line ' miles +0 +0 +0 +0$'

# Only the rounding of times is left. A mark that was a millimeter out would show as 0.16 s.
test "$(grep Most out)" = '  Most early: 0.001 s at km 0.013.'

# A log that comes through a pipe gets the same score.
"$PROGRAM" route.txt gappy.csv | sed 's/gappy/stdin/' > from_file
cat gappy.csv | "$PROGRAM" route.txt /dev/stdin | cmp - from_file

# Logs are read on several cores, and the short ones end first. Each bad one is still named in turn.
mkdir bad
{ cat late.csv; echo 60000,1; } > bad/0.csv
echo 'rally: bad/0.csv:500001: the distance goes backward' > expected
for car in $(seq 1000 2999); do
  echo oops > "bad/$car.csv"
  echo "rally: bad/$car.csv:1: expected 'seconds,km'"
done >> expected

status=0
"$PROGRAM" route.txt late.csv bad/*.csv gappy.csv > out 2> errors || status=$?
test "$status" = 1
test ! -s out
cmp expected errors
