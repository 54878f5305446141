#!/bin/sh
# Upgrades to the package, and then uses it in a new program as far as a release. Run it from the
# package's folder, in a clone that has its history.

set -eu
. tests/newcomer.sh

# Prints README.md's nth code block in this language.
readme_block() {
  awk -v fence="\`\`\`$1" -v nth="$2" '
    $0 == "```" { inside = 0 }
    inside { print }
    $0 == fence { inside = ++seen == nth }
  ' "$package/README.md"
}

expect_output() {
  run stet run
  [ -n "$1" ] && [ "$(cat "$log")" = "$1" ] || fail "the program should have printed: $1"
}

echo "A program that has an earlier version can upgrade."
mkdir "$scratch/earlier"
git archive 47f8b60 | tar -x -C "$scratch/earlier"
new_program upgraded
add_package "$scratch/earlier"
run git add -A
run git -c user.name=test -c user.email=test@example.com commit -m "Add the earlier package"
add_package "$package"

echo "README.md's examples print what it shows."
rm -rf "$STET_CACHE"
new_program viewer
add_package "$package"
for nth in 1 2; do
  readme_block stet $nth > src/main.stet
  expect_output "$(readme_block text $nth)"
done

echo "A program's own claim can rely on the package's."
cat > src/main.stet <<'END'
import local/tightheap { Handle, Slack, TightHeap }

fn crop(edit heap: TightHeap, scan: Handle, size: Size) -> Bool {
  claim if succeeds and result { heap.bytes(scan)?.size == size }

  heap.resize(scan, size)
}

fn main() {
  var heap = TightHeap(64 << 20, Slack.percent(10), id: 1)
  scan = heap.allocate(1_000_000)
  is_cropped = crop(edit heap, scan, 250_000)
  Console.print("{is_cropped} {heap.live_bytes()}")
}
END
run stet prove
expect_output "true 250000"

echo "It can prove the whole package, and be released."
run stet prove deps
run stet release
echo "Passed."
