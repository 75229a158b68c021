#!/bin/sh
# Follows README.md's example as a new user would, and expects the output that it shows.
set -eu

readme=$PWD/README.md
scratch=$(mktemp -d)
trap 'rm -rf "$scratch"' EXIT

# Prints one of the README's fenced blocks, given its language and its place among those.
block() {
  awk -v fence="\`\`\`$1" -v wanted="$2" '
    $0 == "```" { inside = 0 }
    inside { print }
    $0 == fence && ++seen == wanted { inside = 1 }
  ' "$readme"
}

# The commands make a folder beside the package, so they're run in a copy of it.
mkdir "$scratch/bridges"
cp -R ./*.stet core study "$scratch/bridges"
cd "$scratch/bridges"
eval "$(block sh 1)"

block stet 1 > src/main.stet
test "$(stet run)" = "$(block text 1)"

# The study's lines go above the brace that ends main.
{ block stet 1 | sed '$d'; block stet 2; echo '}'; } > src/main.stet
test "$(stet run)" = "$(block text 1; block text 2)"
