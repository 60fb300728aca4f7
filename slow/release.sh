#!/bin/sh
# Releases a program that imports the package. It takes minutes, so the gate leaves it out. Run it
# last, after any change to the package's code or proofs.
#
# A caller's release proves the package's claims again, without proofs/found/ and beside the
# caller's own code. So it can lose a proof that only just passes here.
set -eu

package=$(cd "$(dirname "$0")/.." && pwd)
work=$(mktemp -d)
trap 'rm -rf "$work"' EXIT

# Prints README.md's block of code in a language.
readme_block() { sed -n "/^\`\`\`$1\$/,/^\`\`\`\$/p" "$package/README.md" | sed '1d;$d'; }

# Releases a new project whose whole program is on standard input, with nothing from the cache.
release() {
  echo "Releasing $1"
  mkdir "$work/$1"
  cd "$work/$1"
  stet new . tool empty < /dev/null > /dev/null
  stet add "$package" words/kindred < /dev/null > /dev/null
  cat > src/main.stet
  stet release --fresh
}

readme_block stet | release example
readme_block text > "$work/shown"
"$work/example/out/main" | diff "$work/shown" -

echo "release.sh: passed."
