#!/bin/sh
# Firmware ships by `stet release`, which asks more than a build does. So this adds the package to a
# new project, as the README says, and releases firmware there.
set -e
package=$(pwd)
folder=$(mktemp -d)
trap 'rm -rf "$folder"' EXIT

quietly() {
  "$@" >"$folder/report.txt" 2>&1 || { cat "$folder/report.txt"; exit 1; }
}

# Prints the README's first block in this language.
readme_block() {
  sed -n "/^\`\`\`$1\$/,/^\`\`\`\$/{/^\`\`\`\$/q;/^\`\`\`/!p;}" "$package/README.md"
}

quietly stet new "$folder/firmware" tool empty
cd "$folder/firmware"
quietly stet add "$package" watch/wakeup

readme_block stet >src/main.stet
quietly stet release
out/main >"$folder/printed.txt"
readme_block text | diff - "$folder/printed.txt"
