#!/bin/sh
# Adds the package to a new program that's not allowed to panic, and proves that program.
#
# An importer proves the package's claims again, and more strictly than `stet prove` does here, so a
# proof can pass the gate and still stop an app's release. Run this after changing a proof.
set -eu

package=$(cd "$(dirname "$0")/.." && pwd)
app=$(mktemp -d)
trap 'rm -rf "$app"' EXIT
cd "$app"
cp "$package/package.stet" .
mkdir src
cat > src/main.stet <<'END'
must only panic explicitly

import music/fontcover { Font, Index, Range, Scanner }

fn draw(index: Index, title: Str) -> Size {
  claim never panics

  index.split(title).size
}

fn count_incomplete(index: Index, titles: [Str]) -> Int {
  claim never panics

  index.scan(titles).incomplete_titles
}

fn main() {
  index = Index([Font { name: "Latin", ranges: Range.parse_all("20-7e") }])
  var scanner = Scanner(index)
  scanner.add("Déjà Vu")
  Console.print("{draw(index, "Déjà Vu")} {count_incomplete(index, ["Déjà Vu"])}")
  Console.print("{index.fonts_for('a')} {scanner.report().best_gain() is none}")
}
END

stet add "$package" music/fontcover
stet prove --thorough
stet prove deps
