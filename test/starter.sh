#!/bin/sh
# Releases Stet's own starter with a table added, as a new user might. It alone shows that the
# package goes with the claims and tests that such a project begins with.
. test/support/user.sh
start_project tool
sed -e '1,/^import/s|^import|import stats/isotonic/means\
import|' -e 's|^fn main.*{$|&\
  _ = means.tabulate_above_zero([means.Point.of(1, 3)], :rising)|' src/main.stet > edited
mv edited src/main.stet
grep -q tabulate_above_zero src/main.stet
stet release
