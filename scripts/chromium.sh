#!/bin/sh
# Starts Chromium for test/play.sh, with its profile in a folder that screenshots.mjs doesn't remove.
# That script removes its own folder as soon as Chromium's main process ends. On a busy machine the helper
# processes are still writing then, and the removal fails with ENOTEMPTY.
# This profile is in TMPDIR, which stet clears after the scripts.
profile=$(mktemp -d) || exit
for argument; do
  shift
  case $argument in
    --user-data-dir=*) set -- "$@" "--user-data-dir=$profile" ;;
    *) set -- "$@" "$argument" ;;
  esac
done
exec "$REAL_CHROME" "$@"
