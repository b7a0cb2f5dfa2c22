#!/bin/sh
# Runs the built program, $PROGRAM, on a million messages from a shutter that's polled as it goes
# back and forth. Each run takes seconds, and would take many minutes if events cost ever more.
set -eu
roller=$(dirname "$0")/../examples/roller.xml

# Checks a run of $1 polls. Where the awk condition $2 holds, an event comes ahead of poll i's reply.
check() {
  awk "BEGIN {
    print \"<session><event><Position>0</Position></event>\"
    split(\"25 50 75 100 75 50 25 0\", places); n = $1
    for (i = 0; i < n; i++) {
      at = places[i % 8 + 1]
      if (i % 4 == 0) {
        print \"<request><SetPosition><NewPosition>\" (i % 8 ? 0 : 100) \"</NewPosition></SetPosition></request>\"
        print \"<reply><SetPositionResponse/></reply>\"
      }
      print \"<request><GetPosition/></request>\"
      if ($2) print \"<event><Position>\" at \"</Position></event>\"
      print \"<reply><GetPositionResponse><CurrentPosition>\" at \"</CurrentPosition></GetPositionResponse></reply>\"
    }
    print \"</session>\" }" > session.xml
  code=0
  timeout 90 "$PROGRAM" -d "$roller" session.xml > out || code=$?
  [ "$code" = 0 ] && grep -qF -- "$3" out || { echo "exit code $code: $(head -5 out)"; exit 1; }
}

check 384000 'i % 9 == 8' 'no contradiction in 1,002,667 messages'
check 308000 'i < n / 4 || i >= n / 2' 'no contradiction in 1,001,001 messages'
