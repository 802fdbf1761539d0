#!/bin/sh
# Starts the built server, opens its first screen in Chromium, and saves a picture in tmp/frames.png.
# It fails on a 500, or if the page is blank, or logs or throws an error.
# It's skipped if Chromium doesn't start. To have it fail instead, as in CI, remove --skip-without-chromium.
cd "$(dirname "$0")/.." || exit

# screenshots.mjs removes its profile as soon as Chromium's main process ends. On a busy machine the
# other processes are still writing there, and it fails with ENOTEMPTY. So support/chromium
# gives Chromium a profile in tmp/ instead, which stays until the next run.
if PLAY_CHROMIUM=$(command -v chromium); then
  export PLAY_CHROMIUM PLAY_PROFILE="$PWD/tmp/play-profile" PATH="$PWD/support:$PATH"
  rm -rf "$PLAY_PROFILE" && mkdir -p "$PLAY_PROFILE" || exit
fi

exec node "$STET_ROOT/web/browser/screenshots.mjs" --skip-without-chromium "$PROGRAM" tmp/frames.png
