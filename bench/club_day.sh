#!/bin/sh
# Writes a large club's long day into the folder $1, to time the program on: a 500 km route with
# 50,000 marks, the logs of $2 cars (200 by default, which is 1.2 GB), and their delays. Score it by
#
#     rally DIR/route.txt DIR/logs/*.csv --delays DIR/delays.csv
set -eu
mkdir -p "$1/logs"
cd "$1"

awk -v cars="${2:-200}" '
function between(low, high) { return low + rand() * (high - low) }
function whole(low, high) { return int(between(low, high + 1)) }

function write_route(   i, from) {
  for (i = 1; i <= 100; i++) {
    ends[i] = i == 100 ? 500 : 5 * i + whole(-200, 200) / 100
    speeds[i] = whole(360, 680) / 10
    print "speed", speeds[i], "to", ends[i] > "route.txt"
  }
  for (i = 0; i < 20; i++) {
    from = 25 * i + whole(20, 180) / 10
    print "neutral", from, "to", from + whole(5, 30) / 10 > "route.txt"
  }
  print "marks every 0.01\nearly 2 cap 60\nlate 1 cap 60" > "route.txt"
}

function file_delay(car, km, seconds, decision,   line) {
  line = sprintf("T%d,%s,%.3f,%d,%s", ++tickets, car, km, seconds, decision)
  print line > "delays.csv"
  if (rand() < 0.15) print line > "delays.csv"
}

# The crew steers toward where its odometer says that it should be, and its speed wanders a little.
function drive(car,   log_file, format, jitter, odometer, by_odometer, mistakes, gaps, retires,
    tick, km, ideal, section, wander, wait, hidden, seconds, speed) {
  log_file = "logs/" car ".csv"
  format = "%." whole(1, 3) "f,%." whole(3, 6) "f" (rand() < 0.25 ? "\r\n" : "\n")
  jitter = rand() < 0.5 ? 0.02 : 0
  odometer = rand() < 0.4 ? between(0.97, 1.03) : 1
  by_odometer = rand() < 0.5
  mistakes = rand() < 0.4 ? 4 : 0
  gaps = rand() < 0.25 ? 5 : 0
  retires = rand() < 0.04 ? between(100, 480) : 500.05
  if (rand() < 0.5) printf "seconds,km%s", (format ~ /\r/ ? "\r\n" : "\n") > log_file

  section = 1
  for (tick = 0; km < retires; tick++) {
    if (hidden > 0) hidden--
    else printf format, tick / 10 + jitter * rand(), km > log_file

    if (tick % 100 == 99) {
      wander = between(-0.03, 0.03)
      if (rand() < gaps / 3600) hidden = whole(30, 3000)
      if (rand() < mistakes / 3600) ideal += between(-0.4, 0.3)
      if (rand() < 1.3 / 3600 && km < 499) {
        seconds = whole(20, 240)
        wait = 10 * seconds
        file_delay(car, km, seconds, "approved")
      }
      if (rand() < 0.4 / 3600 && km < 499) file_delay(car, km, whole(20, 240), "rejected")
      if (mistakes && rand() < 1 / 3600) { wait = whole(100, 900); ideal += wait / 720 }
    }

    if (wait > 0) { wait--; continue }
    while (section < 100 && km * (by_odometer ? odometer : 1) > ends[section]) section++
    speed = speeds[section] / odometer / 36000
    ideal += speed
    if (mistakes && tick % 3000 == 0) { ideal -= (ideal - owed[car]) }
    owed[car] += speed
    km += speed * (1 + wander + pull(ideal - km) + between(-0.02, 0.02))
  }
  close(log_file)
}

function pull(behind_km) { return behind_km > 0.04 ? 0.2 : behind_km < -0.08 ? -0.4 : 5 * behind_km }

BEGIN {
  srand(1)
  write_route()
  print "ticket,car,km,seconds,decision" > "delays.csv"
  for (i = 1; i <= cars; i++) drive(sprintf("car-%03d", i))
}'
