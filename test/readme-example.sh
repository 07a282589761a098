#!/bin/sh
# Adds the package to a new project, as a user would, and runs the example in README.md there.
# The package's own tests can pass though it doesn't compile in anyone else's project.
set -eu

package=$PWD
work=$(mktemp -d)
trap 'rm -rf "$work"' EXIT

# Prints the README's block of code in this language.
block() { sed -n "/^\`\`\`$1\$/,/^\`\`\`\$/p" "$package/README.md" | grep -v '^```'; }

stet new "$work/user" tool empty
cd "$work/user"
stet add "$package" studio/tapeecho
block stet > src/main.stet
stet run src/main.stet > "$work/printed"
block text | diff - "$work/printed"
