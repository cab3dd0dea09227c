#!/bin/sh
# Starts the built server, opens its first screen in Chromium, and saves a picture in tmp/frames.png.
# It fails on a 500, or if the page is blank, or logs or throws an error.
# It's skipped if Chromium doesn't start. To have it fail instead, as in CI, remove --skip-without-chromium.
cd "$(dirname "$0")/.." || exit

# Chromium's network process outlives the browser, and can write to the profile while that's being
# removed, which fails the run with ENOTEMPTY. So have the browser do that process's work itself.
if BROWSER_TO_WRAP=$(command -v "${CHROME:-${CHROME_PATH:-chromium}}"); then
  mkdir -p tmp
  cat > tmp/chromium <<'END'
#!/bin/sh
exec "$BROWSER_TO_WRAP" --enable-features=NetworkServiceInProcess2 "$@"
END
  chmod +x tmp/chromium
  export BROWSER_TO_WRAP CHROME="$PWD/tmp/chromium" CHROME_PATH="$PWD/tmp/chromium"
fi

exec node "$STET_ROOT/web/browser/screenshots.mjs" --skip-without-chromium "$PROGRAM" tmp/frames.png
