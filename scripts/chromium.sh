#!/bin/sh
# Starts Chromium for test/play.sh, whose script kills the main process and then removes the profile.
# A network service in a process of its own outlives that, and saves a file there, which can fail
# the removal with ENOTEMPTY. So this keeps it in the main process.
exec "$REAL_CHROME" --enable-features=NetworkServiceInProcess2 "$@"
