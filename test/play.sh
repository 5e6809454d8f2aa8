#!/bin/sh
# Starts the built server, opens its first screen in Chromium, and saves a picture in tmp/frames.png.
# It fails on a 500, or if the page is blank, or logs or throws an error.
# It's skipped if Chromium doesn't start. To have it fail instead, as in CI, remove --skip-without-chromium.
cd "$(dirname "$0")/.." || exit

# screenshots.mjs deletes Chromium's profile while that may still be written to, and then fails.
# So Chromium gets another, in the temporary folder that stet gives each script.
if REAL_CHROMIUM=$(command -v chromium) && folder=$(mktemp -d); then
  cat > "$folder/chromium" <<'END'
#!/bin/sh
for flag; do
  shift
  case $flag in --user-data-dir=*) flag="--user-data-dir=$0-profile" ;; esac
  set -- "$@" "$flag"
done
exec "$REAL_CHROMIUM" "$@"
END
  chmod +x "$folder/chromium"
  export REAL_CHROMIUM PATH="$folder:$PATH"
fi

exec node "$STET_ROOT/web/browser/screenshots.mjs" --skip-without-chromium "$PROGRAM" tmp/frames.png
