# Not a test, but read by those that need one: follows README.md's steps in a new project, and
# leaves the shell there. The package's folder is then $package.

package=$PWD
scratch=$(mktemp -d)
trap 'rm -rf "$scratch"' EXIT

stet new "$scratch/importer" tool empty
cd "$scratch/importer"
stet add "$package" local/puzzleheap
grep '^  may use ' "$package/README.md" >> package.stet

prove_and_release() {
  stet prove
  stet release
}

# Prints one of the package's own programs, as it would be written in this project.
as_importer() {
  sed 's|^import puzzleheap|import local/puzzleheap|' "$package/$1"
}
