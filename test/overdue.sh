#!/bin/sh
# Runs the built program, $PROGRAM, on sessions with overdue replies. MESSAGES sets their length.
set -eu
. "$(dirname "$0")/long_session.sh"
n=${MESSAGES:-200000}

# The device is always one request behind.
check 'ask(0); for (i = 0; i < n; i += 5) {
         send(90 * (i % 2), i + 1); tell(90 - 90 * (i % 2), i); ask(i + 5); announce(50); accept(i + 1) }' \
  0 'overdue replies)'

# No reply comes until every request has been sent, and the last is wrong.
check 'for (i = 0; i <= n; i += 2) ask(i); for (i = 2; i < n; i += 2) tell(5, i - 2); tell(10, n - 2)' \
  1 'reported as 10, but should be 5'

# The same, but they're refusals, and a command was carried out all the same.
check 'announce(0); for (i = 0; i < n; i += 2) send(90, i); ask(n)
       for (i = 0; i < n; i += 2) refuse(i); tell(90, n)' \
  1 'reported as 90, but should be 0'

# The same, but they all have one id, so that each reply is in doubt.
check 'announce(0); for (i = 0; i < n; i += 2) send(90, 1); ask(2)
       for (i = 0; i < n; i += 2) refuse(1); tell(95, 2)' \
  1 'reported as 95, but should be'
