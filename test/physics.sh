#!/bin/sh
# Runs checks/physics.stet. It's built here because a script in Stet isn't optimized, and would
# take minutes.
set -eu

stet build "$(dirname "$0")/../checks/physics.stet" -o physics
timeout 300 ./physics
