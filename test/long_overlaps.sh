#!/bin/sh
# A long overlap forks many ways. That mustn't slow down a failing check, or change its report.
set -eu
. "$(dirname "$0")/helpers.sh"

# Prints a station with 12 platforms and 6 lines, which has two ladders of crossovers at each end.
station() {
  awk -v overlap="$1" '
    function points(line, name, is_facing, leg) {
      toe = is_facing ? at[line] : name
      heel = is_facing ? name : at[line]
      print "points " name " in " name " toe " toe " normal " heel " 30 reverse " leg " 32"
      at[line] = name
    }

    function throat(s) {
      for (i = 0; i < 6; i++) {
        at[i] = s "j" i
        points(i, s "F" i, 0, s "k" i)
        for (n = 1; n <= 2; n++) {
          end = substr("jk", n, 1) i
          print "signal " s "S" end " at " s end " into " s "F" i
          if (s == "W") print "track PL" end " from W" end " to E" end " 300"
        }
      }

      for (d = 0; d < 2; d++) for (i = 0; i < 5; i++) {
        points(d ? 5 - i : i, s "A" d i, 1, s "m" d i)
        points(d ? 4 - i : i + 1, s "B" d i, 0, s "m" d i)
      }

      for (i = 0; i < 6; i++) {
        print "signal " s "H" i " at " at[i] " into " at[i] "\nboundary " s i
        print "track " s "T" i " from " at[i] " to " s i " 800"
      }
    }

    BEGIN { print "overlap " overlap; throat("W"); throat("E") }'
}

# Checks a layout against an empty table, and saves the report in the file out. It sets `took` to
# the processor time in milliseconds, which other work on the machine hardly changes.
timed_check() {
  (expect_exit 1 check "$1" /dev/null; times > spent)
  took=$(awk -F '[ms]' 'NR == 2 { printf "%d", 1000 * (60 * $1 + $2) }' spent)
}

# The sums are those of the reports that were found by comparing every fork with every other.
expect_report() {
  [ "$(cksum < out)" = "$1" ] || fail "another report, ending: $(tail -n 1 out)"
}

station 180 > short.layout
timed_check short.layout
expect_report '1353374516 109139024'
short=$took

station 500 > long.layout
timed_check long.layout
expect_report '4277086181 129891228'
[ "$took" -le $((3 * short)) ] || fail "overlap 500 took $took ms, and 180 took $short ms"

# Prints some lines that run east through some blocks, each of which has ladders of crossovers. An
# overlap takes in the next block, so a route and its onward route both have many forks.
blocks() {
  awk -v overlap="$1" -v lines="$2" -v blocks="$3" -v ladders="$4" '
    function piece(line, name, rest) {
      if (is_first[line]) print "signal S" name " at " at[line] " into " name
      is_first[line] = 0
      print rest
      at[line] = name
    }

    BEGIN {
      print "overlap " overlap
      for (i = 0; i < lines; i++) { at[i] = "w" i; print "boundary w" i }
      for (b = 0; b <= blocks; b++) {
        for (i = 0; i < lines; i++) is_first[i] = 1
        for (d = 0; b < blocks && d < ladders; d++) for (i = 0; i < lines - 1; i++) {
          from = d % 2 ? lines - 1 - i : i
          to = d % 2 ? from - 1 : from + 1
          n = b "." d "." i
          legs = " 1 reverse m" n " 1"
          piece(from, "A" n, "points A" n " in A" n " toe " at[from] " normal A" n legs)
          piece(to, "B" n, "points B" n " in B" n " toe B" n " normal " at[to] legs)
        }

        for (i = 0; i < lines; i++) {
          piece(i, "T" b "." i, "track T" b "." i " from " at[i] " to T" b "." i " 500")
        }
      }

      for (i = 0; i < lines; i++) print "exit " at[i]
    }'
}

# Whatever the shape, the time goes by the size of the report. With no overlap there are no forks,
# so that sets the rate. These are up to three times slower, as their forks have to be found.
station 0 > none.layout
timed_check none.layout
words_per_ms=$(($(wc -w < out) / took))

while read -r lines blocks ladders sum; do
  blocks 200 "$lines" "$blocks" "$ladders" > blocks.layout
  timed_check blocks.layout
  expect_report "$sum"
  allowed=$((8 * $(wc -w < out) / words_per_ms))
  [ "$took" -le "$allowed" ] || fail "$lines lines took $took ms, and not $allowed"
done << END
2 3 7 101207845 7440357
3 4 4 290857520 18207772
6 3 2 1356433576 22939604
END
