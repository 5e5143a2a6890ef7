#!/bin/sh
# Starts $REAL_CHROME for test/play.sh, with the network service inside the browser's own process.
# screenshots.mjs kills that process, and at once deletes its profile. A separate network service lives
# a moment longer and saves its state there, which can fail the deletion with ENOTEMPTY.
exec "$REAL_CHROME" --enable-features=NetworkServiceInProcess2 "$@"
