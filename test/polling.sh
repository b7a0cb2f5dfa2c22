#!/bin/sh
# Runs the built program, $PROGRAM, on a million messages from a shutter that's polled as it goes
# back and forth. Each run takes seconds, and would take many minutes if events cost ever more.
set -eu
. "$(dirname "$0")/long_session.sh"

# Checks a run of $1 polls. Where the awk condition $2 holds, an event comes ahead of poll i's reply.
check_polls() {
  n=$1
  check "announce(0); split(\"25 50 75 100 75 50 25 0\", places)
         for (i = 0; i < n; i++) {
           at = places[i % 8 + 1]
           if (i % 4 == 0) set(i % 8 ? 0 : 100)
           ask(); if ($2) announce(at); tell(at) }" \
    0 "$3"
}

check_polls 384000 'i % 9 == 8' 'no contradiction in 1,002,667 messages'
check_polls 308000 'i < n / 4 || i >= n / 2' 'no contradiction in 1,001,001 messages'
