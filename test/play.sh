#!/bin/sh
# Starts the built server, opens its first screen in Chromium, and saves a picture in tmp/frames.png.
# It fails on a 500, or if the page is blank, or logs or throws an error.
# It's skipped if Chromium doesn't start. To have it fail instead, as in CI, remove --skip-without-chromium.
cd "$(dirname "$0")/.." || exit

# screenshots.mjs deletes Chromium's profile as it ends, and fails with ENOTEMPTY if a busy machine
# has Chromium still writing there. So this starts Chromium with a profile in another folder, which
# `stet test` deletes later with the rest of TMPDIR.
REAL_CHROME=${CHROME:-${CHROME_PATH:-$(command -v chromium)}}
if [ -n "$REAL_CHROME" ]; then
  CHROME_FOLDER=$(mktemp -d) || exit
  CHROME=$CHROME_FOLDER/start
  cat > "$CHROME" <<'END'
#!/bin/sh
for argument; do
  shift
  case $argument in --user-data-dir=*) argument=--user-data-dir=$CHROME_FOLDER/profile ;; esac
  set -- "$@" "$argument"
done
exec "$REAL_CHROME" "$@"
END
  chmod +x "$CHROME" || exit
  export CHROME CHROME_FOLDER REAL_CHROME
fi

exec node "$STET_ROOT/web/browser/screenshots.mjs" --skip-without-chromium "$PROGRAM" tmp/frames.png
