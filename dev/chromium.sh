#!/bin/sh
# Starts the Chromium that REAL_CHROME names, for test/play.sh, with its network service in the
# browser's own process. As a process of its own, that service outlives the browser, and saves its
# state in the profile while the profile is being removed. That fails a good run with ENOTEMPTY.
exec "$REAL_CHROME" --enable-features=NetworkServiceInProcess2 "$@"
