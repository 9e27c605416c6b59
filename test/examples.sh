#!/bin/sh
# Proves, releases and runs README.md's examples, and those in examples/, in a new project.
set -e

. test/new_project.sh

# Takes a language and a number, and prints that one of README.md's blocks in that language.
block() {
  awk -v fence="\`\`\`$1" -v wanted="$2" \
    '/^```/ { inside = $0 == fence && ++seen == wanted; next } inside' "$package/README.md"
}

release_block() {
  block stet "$1" > src/main.stet
  prove_and_release
}

release_file() {
  as_importer "examples/$1.stet" > src/main.stet
  prove_and_release
}

release_block 1
test "$(out/main)" = "$(block text 2)"
test "$(stet run)" = "$(block text 2)"
release_block 2
test "$(out/main)" = "the blank is in cell 9, above tile 10"
release_file several_puzzles
test "$(out/main)" = "2 in place, 1 copied, 98 free
1 in place, 1 copied, 98 free"
release_file parallel_jobs
test "$(out/main)" = "[0, 1, 2, 3]"
