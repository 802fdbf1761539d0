#!/bin/sh
# Starts Chromium for test/play.sh, with the profile that it picked in place of the one asked for.
for argument do
  shift
  case $argument in
    --user-data-dir=*) set -- "$@" "--user-data-dir=$PLAY_PROFILE" ;;
    *) set -- "$@" "$argument" ;;
  esac
done
exec "$PLAY_CHROMIUM" "$@"
