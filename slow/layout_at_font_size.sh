#!/bin/sh
# Runs the page tests of the layout, which know the animal's outline and every announcement, with
# the browser's font size at $1 pixels, or else 24. Run it from the project's top.
set -e
work=$(mktemp -d)
trap 'rm -rf "$work"' EXIT

# Chromium heeds only one list of settings, so this adds to the one that stet gives it.
cat > "$work/chromium" <<END
#!/bin/bash
exec "${CHROME:-${CHROME_PATH:-chromium}}" \\
  "\${@/#--blink-settings=/--blink-settings=defaultFontSize=${1:-24},}"
END
chmod +x "$work/chromium"
CHROME="$work/chromium" CHROME_PATH="$work/chromium" stet test site/src/layout.tests --only window
