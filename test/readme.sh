#!/bin/sh
# Runs README.md's first example as a new user would, and checks that its sheet starts as shown.
set -e
package=$(pwd)
work=$(mktemp -d)
trap 'rm -r "$work"' EXIT

# Prints README.md's first block in the given language.
first_block() {
  awk -v fence="\`\`\`$1" '
    inside && /^```/ { exit }
    inside { print }
    $0 == fence { inside = 1 }' "$package/README.md"
}

mkdir "$work/program"
cd "$work/program"
stet new . tool empty
stet add "$package" art/threadart
first_block stet > src/main.stet
stet run src/main.stet > ../printed.txt

first_block text > ../shown.txt
[ -s ../shown.txt ]
head -n "$(wc -l < ../shown.txt)" ../printed.txt | diff ../shown.txt -
