#!/bin/sh
# Releases programs that import the package. It takes minutes, so the gate leaves it out. Run it
# last, after any change to the package's code or proofs.
#
# A caller's release proves the package's claims again, without proofs/found/ and beside the
# caller's own code. So it can lose a proof that only just passes here.
set -eu

package=$(cd "$(dirname "$0")/.." && pwd)
work=$(mktemp -d)
trap 'rm -rf "$work"' EXIT

# Prints one of README.md's blocks in a language, counting from 1.
readme_block() {
  awk -v opening='```'"$1" -v wanted="$2" '
    $0 == "```" { inside = 0 }
    inside { print }
    $0 == opening { inside = ++count == wanted }
  ' "$package/README.md"
}

# Releases a new project whose whole program is on standard input, with nothing from the cache.
release() {
  echo "Releasing $1"
  mkdir "$work/$1"
  cd "$work/$1"
  stet new . tool empty < /dev/null > /dev/null
  stet add "$package" words/kindred < /dev/null > /dev/null
  cat > src/main.stet
  stet release --fresh
}

examples=$(grep -c '^```stet$' "$package/README.md")
for number in $(seq "$examples"); do
  readme_block stet "$number" | release "example$number"
  readme_block text "$number" > "$work/shown"
  "$work/example$number/out/main" | diff "$work/shown" -
done

# What's proved again depends on what a caller uses. So one uses little, and one uses everything.
release least <<'END'
import words/kindred { Corpus, Request, expand }

fn main() { Console.print("{expand(Corpus.of([]), Request { categories: [] }).categories.size}") }
END

release most <<'END'
must only panic explicitly

import words/kindred {
  Acceptance, Answer, Ban, Category, Context, Corpus, Expansion, Request, expand,
}

// This rests on the package's claims, so the release has to prove those too.
fn reviewed(expansion: Expansion, name: Str, item: Str) -> List<Answer> {
  claim if succeeds { result.size <= 3 and expansion.request.has_category(name) }

  expansion.finish(name).reopen(name).accept(name, item).reject(name, item).near_misses(name, 3)
}

fn main() {
  corpus = Corpus.of_pairs([("tin", "a"), ("zinc", "a"), ("tin", "b"), ("zinc", "b")])
  Console.print("{Corpus.of([Context { name: "a", items: ["tin"] }]).has_item("tin")}")

  first = expand(corpus, Request { categories: [Category { name: "metals", seeds: ["tin"] }] })
  decided = first.reject("metals", "zinc").accept("metals", "zinc").with_bans([Ban { item: "etc" }])
  again = decided.with_decisions([Acceptance { item: "zinc", category: "metals" }], [])
  last = again.finish("metals").reopen("metals")
  Console.print("{last.category("metals").items()} {last.trace("metals", "zinc") is none}")
  Console.print("{last.why_not("metals", "red").verdict} {reviewed(last, "metals", "zinc").size}")
}
END

echo "release.sh: passed."
