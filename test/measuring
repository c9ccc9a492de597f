# What memory.sh and widths.sh share.

if [ ! -r /proc/self/status ]; then
  echo "this needs Linux's /proc" > "$SKIP_FILE"
  exit 0
fi

# Runs the program on 4 cores, and sets `used` and `reserved` to its peaks in MB. The kernel keeps
# the peaks, so only a rise in the last hundredth of a second could be missed. A run that ends before
# the first look is made again.
measure() {
  last=
  while [ -z "$last" ]; do
    STET_CORES=4 "$PROGRAM" "$@" > report &
    pid=$!
    while peaks=$(grep -E '^Vm(Peak|HWM):' "/proc/$pid/status" 2> /dev/null); do
      last=$peaks
      sleep 0.01
    done
    wait $pid
  done
  used=$(echo "$last" | awk '/^VmHWM/ { print int($2 / 1024) }')
  reserved=$(echo "$last" | awk '/^VmPeak/ { print int($2 / 1024) }')
  echo "$*: $used MB used, $reserved MB reserved"
}

# Runs have to fit under a cap of 1,000,000 KB, or 976 MB, on address space. No cap is set here,
# since what the runtime reserves for itself depends on the machine. So a small sweep shows how much
# that is, and the limit is on the rest. It leaves 226 MB for the runtime, which takes 166 under the
# cap.
measure sweep
runtime=$reserved

fits_under_cap() {
  measure "$@"
  test $((reserved - runtime)) -le 750
}
