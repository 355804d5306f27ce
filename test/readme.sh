#!/bin/sh
# Follows README.md's "Try it" from an empty folder, and checks that its later examples fit that
# program.
set -e
export HOTSWAP="$PWD"
work=$(mktemp -d)
trap 'rm -rf "$work"' EXIT
mkdir "$work/shop"
cd "$work/shop"

# Prints the code block of README.md that has this language and this number, counting from 1.
block() {
  awk -v fence="\`\`\`$1" -v number="$2" '
    $0 == "```" { is_wanted = 0 }
    is_wanted { print }
    $0 == fence { is_wanted = ++seen == number }
  ' "$HOTSWAP/README.md"
}

block sh 1 | sh
block stet 1 > src/main.stet
block sh 2 | sh > "$work/printed"
block text 1 | diff - "$work/printed"

{
  block stet 4 | grep '^import'
  for number in 1 2 3; do block stet $number; done
  block stet 4 | grep -v '^import'
} > src/main.stet
stet check
