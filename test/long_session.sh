# Sourced by the scripts that run the built program, $PROGRAM, on long sessions. They may change
# these settings.
here=$(dirname "$0")
description=$here/../examples/roller.xml
variable=Position
max_report_lines=29

# check LOOP CODE TEXT
#
# Checks the session that an awk loop prints, using messages.awk and the shell's $n. It expects the
# exit code, and a short report that has the text.
check() {
  awk -v n="$n" -v variable="$variable" "$(cat "$here/messages.awk")
    BEGIN { print \"<session>\"; $1; print \"</session>\" }" > session.xml
  code=0
  timeout 90 "$PROGRAM" -d "$description" session.xml > out || code=$?
  [ "$code" = "$2" ] && grep -qF -- "$3" out || { echo "exit code $code: $(head -5 out)"; exit 1; }
  [ "$(wc -l < out)" -le "$max_report_lines" ] || { echo "too long: $(head -1 out)"; exit 1; }
}
