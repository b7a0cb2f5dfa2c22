#!/bin/sh
# Runs the built program, $PROGRAM, on long sessions of the shapes that could make it slow.
set -eu
thermostat=$(dirname "$0")/../examples/thermostat.xml

# Checks a session whose messages are printed by an awk loop, and looks for a line of the report.
check() {
  awk "
    function set(n) { print \"<request><SetTarget><NewTarget>\" n \"</NewTarget></SetTarget></request>\" }
    function accept() { print \"<reply><SetTargetResponse/></reply>\" }
    function refuse() { print \"<reply><Fault><errorCode>501</errorCode></Fault></reply>\" }
    function announce(n) { print \"<event><Target>\" n \"</Target></event>\" }
    BEGIN { print \"<session>\"; n = 100000; $1; print \"</session>\" }" > session.xml
  code=0
  "$PROGRAM" -d "$thermostat" session.xml > out || code=$?
  [ "$code" = "$2" ] && grep -qF -- "$3" out || { echo "exit code $code: $(head -5 out)"; exit 1; }
}

# Each command is announced at once.
check 'for (i = 0; i < n; i++) { set(5 + i % 25); accept(); announce(5 + i % 25); print "<quiet/>" }' \
  0 'no contradiction in 400,000 messages'

# Every event is late, and the last one is false.
check 'for (i = 0; i < n; i++) { set(5 + i % 25); accept() }
       for (i = 0; i < n; i++) announce(5 + i % 25)
       announce(30)' \
  1 'session.xml:300002: contradiction: Target is reported as 30, but should be 29'

# The device never replies, so the possible values pile up.
check 'for (i = 0; i < n; i++) { set(5 + i % 25); print "<quiet/>" }' \
  2 '0 passed, 0 contradicted, 1 unreadable'
check 'for (i = 0; i < n; i++) { set(5 + i % 25); print "<quiet/>" }; announce(5)' \
  0 '100,000 unanswered'
check 'announce(5); for (i = 0; i < n; i++) { set(5); print "<quiet/>" }' \
  0 '100,000 unanswered'
check 'announce(30); for (i = 0; i < n; i++) set(5 + i % 25); announce(29.5)' \
  1 'Target is reported as 29.5, but should be 30 or 5 or 6'
[ "$(wc -l < out)" -lt 100 ] || { echo "the report repeats its evidence"; exit 1; }

# The first request is lost, so every reply after it may be a late one.
check 'announce(30); set(5); for (i = 0; i < n; i++) { set(5 + i % 25); accept() }; announce(29.5)' \
  1 'Target is reported as 29.5, but should be 29'

# The same, but the first contradiction rests on such a reply, so they're all taken as lost.
check 'announce(30); set(5); set(99); accept()
       for (i = 0; i < n; i++) { set(5 + i % 25); accept() }; announce(29.5)' \
  1 'Target is reported as 29.5, but should be 30 or 5 or 6'

# No event ever comes, so each quiet spell has to keep several values open.
check 'for (i = 0; i < n; i++) { set(5); accept(); set(6); set(7 + i % 20); print "<quiet/>" }
       announce(6); announce(5)' \
  1 'Target is reported as 5, but should be 6'
[ "$(wc -l < out)" -lt 100 ] || { echo "the report repeats its evidence"; exit 1; }

# Every command is refused, and the first is the likely cause of the wrong value.
check 'announce(30); set(29.5); refuse()
       for (i = 0; i < n; i++) { set(i % 50); refuse() }; announce(29.5)' \
  1 '    99,997 other refused or invalid commands are not shown'
[ "$(wc -l < out)" -lt 100 ] || { echo "the report lists too many refusals"; exit 1; }
