#!/bin/sh
# Runs README.md's example in a new program, as a user would, and compares what it prints.
set -eu
package=$PWD
folder=$(mktemp -d)
trap 'rm -rf "$folder"' EXIT

# The lines of README.md's block in this language.
block() { sed -n "/^\`\`\`$1\$/,/^\`\`\`\$/p" "$package/README.md" | sed '1d;$d'; }

stet new "$folder/example" tool empty
cd "$folder/example"
stet add "$package" acme/thermal
block stet > src/main.stet
stet run > ../printed
block text | diff - ../printed
