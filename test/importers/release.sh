# Shared by the scripts that release an importer. They start in the package's folder.

package=$PWD
scratch=$(mktemp -d)
trap 'rm -rf "$scratch"' EXIT

# Releases and runs the program on standard input, in a project with the name that's given.
release() (
  stet new "$scratch/$1" tool empty </dev/null >/dev/null
  cd "$scratch/$1"
  cat >src/main.stet
  stet add "$package" local/leash >&2
  # A user's machine has none of our proofs in its cache.
  stet release --fresh >&2
  out/main
)
