# Not a test, but read by those that need one: follows README.md's steps in a new project, and
# leaves the shell there. The package's folder is then $package.

package=$PWD
scratch=$(mktemp -d)
trap 'rm -rf "$scratch"' EXIT

stet new "$scratch/importer" tool empty
cd "$scratch/importer"
stet add "$package" local/puzzleheap
grep '^  may use ' "$package/README.md" >> package.stet

prove_and_release() {
  stet prove
  stet release
}
