#!/bin/sh
# Runs the built program, $PROGRAM, on long sessions with a shutter that travels. MESSAGES sets the
# length of all but the first.
set -eu
. "$(dirname "$0")/long_session.sh"

# Up and down, with events on the way and no quiet spell.
n=1000000
check 'for (i = 0; i < n; i += 10) { set(90); rise(); set(0); fall() }' \
  0 'no contradiction in 1,000,000 messages'
n=${MESSAGES:-200000}

# Every event is late, and has to fit in before a reading that only the last command explains.
check 'for (i = 0; i < n; i += 10) { set(90); set(0) }; set(100); get(95); stop()
       for (i = 0; i < n; i += 10) { rise(); fall() }; announce(95); announce(5)' \
  1 'reported as 5, but should be between 95 and 100'

# They all come between a request and its reply.
check 'announce(0); for (i = 0; i < n; i += 10) { set(90); set(0) }; ask()
       for (i = 0; i < n; i += 10) { rise(); fall() }; tell(95)' \
  1 'reported as 95, but should be between 0 and 90'

# No command is answered, each reading is the same, and every event is late.
check 'for (i = 0; i < n; i += 10) { get(0); send(90); send(0) }
       for (i = 0; i < n; i += 10) { rise(); fall() }; announce(95)' \
  1 'reported as 95, but should be 0'

# The first request is lost, so every reply after it may be a late one.
check 'announce(0); send(90)
       for (i = 0; i < n; i += 12) { set(90); rise(); set(0); get(80); fall() }; announce(95)' \
  1 'reported as 95, but should be 0'

# The evidence is at both ends of the session.
check 'announce(0); set(50); for (i = 0; i < n; i += 3) { stop(); announce(5) }; get(55)' \
  1 'reported as 55, but should be between 5 and 50'
check 'announce(5); for (i = 0; i < n; i += 8) { set(90); get(50); set(0); get(25) }; quiet()' \
  1 'went from 5 to 0'

# The range is far too wide to list, and each goal is a new one.
sed 's/ui1/ui4/; s/>100</>4000000000</' "$description" > wide.xml
description=wide.xml
check 'for (i = 0; i < n; i += 3) set(5 * i); set(5 * n); get(5 * n)
       for (i = 0; i < n; i += 3) announce(5 * i); announce(5)' \
  1 "reported as 5, but should be $((5 * n))"
