#!/bin/sh
# Starts Chromium for test/play.sh, with its network service inside its main process.
# Stet's runner kills only that process, and then deletes the profile. A separate network service
# lives on for a moment and saves its state there, which can fail the deletion with ENOTEMPTY.
exec "$REAL_CHROME" --enable-features=NetworkServiceInProcess2 "$@"
