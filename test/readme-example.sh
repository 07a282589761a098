#!/bin/sh
# Adds the package to a new project, as a user would, and runs the examples in README.md there.
# The package's own tests can pass though it doesn't compile in anyone else's project.
set -eu

package=$PWD
work=$(mktemp -d)
trap 'rm -rf "$work"' EXIT

# Prints the README's nth block of code in this language.
block() {
  awk -v fence="\`\`\`$1" -v n="$2" '
    $0 == "```" { inside = 0 }
    inside { print }
    $0 == fence { inside = ++seen == n }' "$package/README.md"
}

stet new "$work/user" tool empty
cd "$work/user"
stet add "$package" studio/tapeecho
examples=$(grep -c '^```stet$' "$package/README.md")
for n in $(seq "$examples"); do
  block stet $n > src/main.stet
  stet run src/main.stet > "$work/printed"
  block text $n | diff - "$work/printed"
done
