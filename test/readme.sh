#!/bin/sh
# Proves, releases and runs README.md's examples, in a new project.
set -e

. test/new_project.sh

release_example() {
  awk -v wanted="$1" '/^```/ { inside = $0 == "```stet" && ++seen == wanted; next } inside' \
    "$package/README.md" > src/main.stet
  prove_and_release
}

release_example 1
test "$(out/main | tail -n 1)" = "1 copy avoided, 99 slots free"
release_example 2
test "$(out/main)" = "the blank is in cell 9, above tile 10"
release_example 3
test "$(out/main)" = "2 in place, 1 copied, 98 free
1 in place, 1 copied, 98 free"
release_example 4
test "$(out/main)" = "[0, 1, 2, 3]"
