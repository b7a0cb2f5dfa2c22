#!/bin/sh
# Runs the built program, $PROGRAM, on long sessions of the shapes that could make it slow.
set -eu
. "$(dirname "$0")/long_session.sh"
description=$here/../examples/thermostat.xml
variable=Target
max_report_lines=99
n=100000

# Each command is announced at once.
check 'for (i = 0; i < n; i++) { send(5 + i % 25); accept(); announce(5 + i % 25); quiet() }' \
  0 'no contradiction in 400,000 messages'

# Every event is late, and the last one is false.
check 'for (i = 0; i < n; i++) { send(5 + i % 25); accept() }
       for (i = 0; i < n; i++) announce(5 + i % 25)
       announce(30)' \
  1 'session.xml:300002: contradiction: Target is reported as 30, but should be 29'

# The device never replies, so the possible values pile up.
check 'for (i = 0; i < n; i++) { send(5 + i % 25); quiet() }' \
  2 '0 passed, 0 contradicted, 1 unreadable'
check 'for (i = 0; i < n; i++) { send(5 + i % 25); quiet() }; announce(5)' \
  0 '100,000 unanswered'
check 'announce(5); for (i = 0; i < n; i++) { send(5); quiet() }' \
  0 '100,000 unanswered'
check 'announce(30); for (i = 0; i < n; i++) send(5 + i % 25); announce(29.5)' \
  1 'Target is reported as 29.5, but should be 30 or 5 or 6'

# The first request is lost, so every reply after it may be a late one.
check 'announce(30); send(5); for (i = 0; i < n; i++) { send(5 + i % 25); accept() }; announce(29.5)' \
  1 'Target is reported as 29.5, but should be 29'

# The same, but the first contradiction rests on such a reply, so they're all taken as lost.
check 'announce(30); send(5); send(99); accept()
       for (i = 0; i < n; i++) { send(5 + i % 25); accept() }; announce(29.5)' \
  1 'Target is reported as 29.5, but should be 30 or 5 or 6'

# No event ever comes, so each quiet spell has to keep several values open.
check 'for (i = 0; i < n; i++) { send(5); accept(); send(6); send(7 + i % 20); quiet() }
       announce(6); announce(5)' \
  1 'Target is reported as 5, but should be 6'

# Every command is refused, and the first is the likely cause of the wrong value.
check 'announce(30); send(29.5); refuse()
       for (i = 0; i < n; i++) { send(i % 50); refuse() }; announce(29.5)' \
  1 '    99,997 other refused or invalid commands are not shown'
