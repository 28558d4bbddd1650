#!/bin/sh
# Adds the package to a new program, as README.md says to, and releases README.md's examples there.
# A package can pass its own proofs and tests, and still fail in an importer or slow its proofs.
set -eu

package=$PWD
work=$(mktemp -d)
trap 'rm -rf "$work"' EXIT

# Prints the inside of README.md's nth fenced block.
block() {
  awk -v n="$1" '/^```/ { fences++; next } fences == 2 * n - 1' "$package/README.md"
}

cd "$work"
stet new user tool empty
cd user
stet add "$package" local/variance
block 1 >src/main.stet

# The example has no claims, so any that are proved here are the package's. A `proved require` on a
# `pub` function, even in a private module, would have every importer prove it again.
stet prove >"$work/proved" 2>&1 || { cat "$work/proved"; exit 1; }
if grep '^Proved' "$work/proved"; then
  echo "an importer has to prove the package's claims again"
  exit 1
fi

# The block after each example is what it prints. The last stops a comparison that would run for
# ages, at a limit on time and then at one on memory.
fences=$(grep -c '^```' "$package/README.md")
for example in $(seq 1 2 $((fences / 2))); do
  block "$example" >src/main.stet
  stet release
  out/main >"$work/printed"
  block $((example + 1)) | diff - "$work/printed"
done
