#!/bin/sh
# Follows README.md's steps in a new project, and checks what its example sends.
set -e

package=$PWD
folder=$(mktemp -d)
trap 'rm -rf "$folder"' EXIT

cd "$folder"
stet new . tool empty > /dev/null
stet add "$package" local/screendiff > /dev/null
sed -n '/^```stet$/,/^```$/p' "$package/README.md" | grep -v '^```' > src/main.stet
stet run > sent

printf '\033[1;34m東京 orders:\033[m 8\r\n\033[?25h\033[1;14H9\r\n\033[1;14H10\r\n' > ending
tail -c "$(wc -c < ending)" sent | cmp - ending
