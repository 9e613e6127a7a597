#!/bin/sh
# A report that isn't the first cycles of one run of its program mustn't compile.
set -u

mkdir -p tmp
program=tmp/false_report.stet
trap 'rm -f $program' EXIT
status=0

# Checks a student's program that has two true reports, and then runs this line.
check() {
  cat > $program <<END
import renamer

fn main() {
  stalling = renamer.assemble("set r1, 9\ndiv r2, r1, 2\n" + "add r3, r3, 1\n".repeat(10))
  var report = renamer.run(stalling, renamer.Config { registers: 10 })
  other = renamer.run(renamer.assemble("set r5, 1\nset r6, 2\nset r7, 3"))
  $1
  Console.print("{report.listing_table()} {report == other}")
}
END
  stet check $program 2>&1
}

expect_refused() {
  if ! check "$1" | grep -q "false_report.stet:7:.*error: private-field"; then
    echo "This isn't refused for changing a report: $1"
    status=1
  fi
}

# A whole report can be replaced, so the refusals below aren't due to the rest of the program.
check 'report = other' || status=1

# A late start, a gap, a repeat, and another program's events.
expect_refused 'report.events.retain(event => event.cycle >= 6)'
expect_refused 'report.events = report.events.filter(event => event.cycle is 1 | 2 | 4)'
expect_refused 'report.events = report.events[..4] + report.events[..4]'
expect_refused 'report.program = other.program'
expect_refused 'report = renamer.Report { ..other, events: report.events }'
expect_refused 'report = renamer.Report { program: [], events: [], stats: other.stats, values: [], charges: [] }'

# Another run's totals, values or charges.
expect_refused 'report.stats = other.stats'
expect_refused 'report.values = other.values'
expect_refused 'report.charges = other.charges'

exit $status
