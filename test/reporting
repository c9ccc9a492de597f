# What the scripts that pin a whole report share.

# Takes the options, and reads the whole report that's expected. Nothing else may be printed.
check_report() {
  echo "$*"
  timeout 120 "$PROGRAM" "$@" > report 2>&1 < /dev/null
  diff - report
}
