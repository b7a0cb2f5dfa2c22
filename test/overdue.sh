#!/bin/sh
# Runs the built program, $PROGRAM, on sessions with overdue replies. MESSAGES sets their length.
set -eu
roller=$(dirname "$0")/../examples/roller.xml

# Checks a session whose messages are printed by an awk loop, and looks for a line of the report.
check() {
  awk "
    function send(id, n) { print \"<request id='\" id \"'><SetPosition><NewPosition>\" n \"</NewPosition></SetPosition></request>\" }
    function accept(id) { print \"<reply id='\" id \"'><SetPositionResponse/></reply>\" }
    function refuse(id) { print \"<reply id='\" id \"'><Fault><errorCode>501</errorCode></Fault></reply>\" }
    function ask(id) { print \"<request id='\" id \"'><GetPosition/></request>\" }
    function tell(id, n) { print \"<reply id='\" id \"'><GetPositionResponse><CurrentPosition>\" n \"</CurrentPosition></GetPositionResponse></reply>\" }
    function announce(n) { print \"<event><Position>\" n \"</Position></event>\" }
    BEGIN { print \"<session>\"; n = ${MESSAGES:-200000}; $1; print \"</session>\" }" > session.xml
  code=0
  "$PROGRAM" -d "$roller" session.xml > out || code=$?
  [ "$code" = "$2" ] && grep -qF -- "$3" out || { echo "exit code $code: $(head -5 out)"; exit 1; }
  [ "$(wc -l < out)" -lt 30 ] || { echo "the report lists too many steps: $(head -1 out)"; exit 1; }
}

# The device is always one request behind.
check 'ask(0); for (i = 0; i < n; i += 5) {
         send(i + 1, 90 * (i % 2)); tell(i, 90 - 90 * (i % 2)); ask(i + 5); announce(50); accept(i + 1) }' \
  0 'overdue replies)'

# No reply comes until every request has been sent, and the last is wrong.
check 'for (i = 0; i <= n; i += 2) ask(i); for (i = 2; i < n; i += 2) tell(i - 2, 5); tell(n - 2, 10)' \
  1 'reported as 10, but should be 5'

# The same, but they're refusals, and a command was carried out all the same.
check 'announce(0); for (i = 0; i < n; i += 2) send(i, 90); ask(n)
       for (i = 0; i < n; i += 2) refuse(i); tell(n, 90)' \
  1 'reported as 90, but should be 0'

# The same, but they all have one id, so that each reply is in doubt.
check 'announce(0); for (i = 0; i < n; i += 2) send(1, 90); ask(2)
       for (i = 0; i < n; i += 2) refuse(1); tell(2, 95)' \
  1 'reported as 95, but should be'
