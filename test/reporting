# What the scripts that pin a whole report share.

# Takes the options, and reads the whole report that's expected.
check_report() {
  echo "$*"
  timeout 120 "$PROGRAM" "$@" > report < /dev/null
  diff - report
}
