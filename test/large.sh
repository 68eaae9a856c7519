#!/bin/sh
# Runs the built program on inputs that are far larger than any real interlocking.
set -eu
. "$(dirname "$0")/helpers.sh"
examples=$(dirname "$0")/../examples

expect_last_line() {
  [ "$(tail -n 1 out)" = "$1" ] || fail "expected '$1', but got: $(tail -n 1 out)"
}

# Prints 2,000 copies of a file, with the copy's number added to each name.
repeat() {
  awk '
    /^#/ || /^overlap/ { next }
    { lines[++count] = $0 }
    END {
      for (copy = 1; copy <= 2000; copy++) for (i = 1; i <= count; i++) {
        line = lines[i]
        gsub(/T[A-J]|[PSj][0-9]|[1-6][MLTEW]|west|east|spur/, "&." copy, line)
        print line
      }
    }' "$1"
}

# 16,000 routes, with a complete table, and then with a signal left out of two rows.
{ echo 'overlap 180'; repeat "$examples/station.layout"; } > many.layout
repeat "$examples/station.table" > many.table
expect_exit 0 check many.layout many.table
grep -qx 'Audited 16,000 routes.' out
expect_last_line 'CLEAN: the table has no omissions.'

sed 's/hold  S3.1234 S4.1234$/hold  S4.1234/' many.table > slip.table
expect_exit 1 check many.layout slip.table
expect_last_line 'FAILED: 2 omissions and 0 mistakes in the table.'

# 2,000 clamps leave 12,000 routes. With an empty table, none is asked to lock the clamped points.
{ cat many.layout; echo 'clamped P3 normal' | repeat -; } > clamped.layout
: > empty.table
expect_exit 1 check clamped.layout empty.table
grep -qx 'Audited 12,000 routes.' out
[ "$(grep '^Taken to be clamped: ' out | wc -w)" = 2004 ] || fail "a clamp isn't listed"
if grep -q 'missing lock P3' out; then fail "a row is asked to lock clamped points"; fi

# One route over 100,000 sections, with an empty table.
awk 'BEGIN {
  print "overlap 0\nboundary j0\nexit j100000\nsignal S at j0 into T0"
  for (i = 0; i < 100000; i++) print "track T" i " from j" i " to j" i + 1 " 10"
}' > long.layout
expect_exit 1 check long.layout empty.table
expect_last_line 'FAILED: 100,001 omissions and 0 mistakes in the table.'

# Eight loops in a row make 256 routes, and each conflicts with all of the others. Each lacks its
# row, 24 sections, 16 locks and 255 bars.
awk 'BEGIN {
  print "overlap 0\nboundary j0\nexit j8\nsignal S at j0 into A0"
  for (i = 0; i < 8; i++) {
    print "points P" i " in A" i " toe j" i " normal a" i " 30 reverse b" i " 30"
    print "track M" i " from a" i " to c" i " 99\ntrack L" i " from b" i " to d" i " 99"
    print "points Q" i " in B" i " toe j" i + 1 " normal c" i " 30 reverse d" i " 30"
  }
}' > dense.layout
expect_exit 1 check dense.layout empty.table
expect_last_line 'FAILED: 75,776 omissions and 0 mistakes in the table.'

# However many sections two routes contest, the report names them all. Here a line of 1,000 has a
# route each way.
awk 'BEGIN {
  print "overlap 0\nboundary j0\nboundary j1000\nsignal S at j0 into T0\nsignal N at j1000 into T999"
  for (i = 0; i < 1000; i++) print "track T" i " from j" i " to j" i + 1 " 10"
}' > both_ways.layout
expect_exit 1 check both_ways.layout empty.table
sections=$(awk 'BEGIN { for (i = 0; i < 1000; i++) printf " T" i }')
grep -qxF "  missing bar N to j0  both need$sections" out || fail "a section isn't named"

# 200 loops in a row, with all of their points in one group, make just two routes. The ways that
# can't be set have to be dropped as they're met, since there are 2^200 of them.
awk 'BEGIN {
  print "overlap 0\nboundary j0\nexit j200\nsignal S at j0 into A0"
  for (i = 0; i < 200; i++) {
    print "points P" i " in A" i " toe j" i " normal a" i " 30 reverse b" i " 30"
    print "points Q" i " in B" i " toe j" i + 1 " normal a" i " 30 reverse b" i " 30"
    ends = ends " P" i " Q" i
  }
  print "coupled 1" ends
}' > one_group.layout
expect_exit 0 routes one_group.layout
expect_last_line '2 routes.'

# An overlap over 14 loops has 16,384 forks, and as many ways again are dropped at the last points.
awk 'BEGIN {
  print "overlap 9999\nboundary w\ntrap t\ntrap u\ntrap v\nsignal S at w into W\nsignal X at j0 into A0"
  print "points P in W toe w normal j0 9 reverse t 9\npoints Q in E toe j14 normal u 9 reverse v 9"
  print "coupled 1 P Q"
  for (i = 0; i < 14; i++) {
    print "points P" i " in A" i " toe j" i " normal a" i " 30 reverse b" i " 30"
    print "points Q" i " in B" i " toe j" i + 1 " normal a" i " 30 reverse b" i " 30"
  }
}' > forks.layout
expect_exit 2 routes forks.layout  # X only leads into traps.
[ "$(grep -c '^  overlap: .* 1=normal$' out)" = 16384 ] || fail "a fork is lost"

# An overlap over 200 clamped loops has just one way. The others have to be dropped as they're met.
# Each loop has its own signal, since the ways from a signal are followed as if nothing were clamped.
awk 'BEGIN {
  print "overlap 0\nboundary w\nbuffer j200\ntrack W from w to j0 9\nsignal S at w into W"
  print "signal N at j200 into B199"
  for (i = 0; i < 200; i++) {
    print "points P" i " in A" i " toe j" i " normal a" i " 30 reverse b" i " 30"
    print "points Q" i " in B" i " toe j" i + 1 " normal a" i " 30 reverse b" i " 30"
    print "signal X" i " at j" i " into A" i (i ? "" : " overlap 99999") "\nclamped P" i " reverse"
    print "signal Y" i " at j" i " into " (i ? "B" i - 1 : "W")
  }
}' > clamped_loops.layout
expect_exit 0 routes clamped_loops.layout
[ "$(grep -c '^  overlap: ' out)" = 1 ] || fail "expected just one overlap"
grep -q '^  overlap: A0 .* P199=reverse Q199=reverse$' out

# Two sidings each have 500 trap points in a row, which are coupled in pairs so that one is open
# when the other is shut. The groups are given up one by one, until only the signals are left.
awk 'BEGIN {
  print "overlap 0\nboundary w\nexit e\nbuffer a500\nbuffer b500\nsignal S at w into X"
  print "points P in X toe m normal w 9 reverse a0 9\npoints Q in Y toe e normal m 9 reverse b0 9"
  print "signal SA at a500 into A499\nsignal SB at b500 into B499"
  for (i = 0; i < 500; i++) {
    print "points P" i " in A" i " toe a" i + 1 " normal a" i " 9 reverse t" i " 9\ntrap t" i
    print "points Q" i " in B" i " toe b" i + 1 " normal u" i " 9 reverse b" i " 9\ntrap u" i
    print "coupled " i " P" i " Q" i
  }
}' > rounds.layout
expect_exit 0 routes rounds.layout
[ "$(sed -n 2p out)" = '    flank: SA SB' ] || fail "wrong guards: $(sed -n 2p out)"

# Catch points have a run-off of 100,000 sections.
awk 'BEGIN {
  print "overlap 0\nboundary w\nexit e\ntrap j100000\nsignal S at w into X"
  print "points P in X toe e normal w 9 reverse j0 9"
  for (i = 0; i < 100000; i++) print "track T" i " from j" i " to j" i + 1 " 10"
}' > run_off.layout
expect_exit 0 routes run_off.layout
expect_last_line '1 route.'
