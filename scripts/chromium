#!/bin/sh
# Starts Chromium for test/play.sh, with its network service in the browser's own process. A separate
# one outlives the browser, and writes to the profile as that's being removed, which fails the test.
features=NetworkServiceInProcess2

# Chromium only reads the last of these flags.
for argument; do
  case $argument in --enable-features=*) features="$features,${argument#*=}" ;; esac
done

exec "$REAL_CHROME" "$@" --enable-features="$features"
