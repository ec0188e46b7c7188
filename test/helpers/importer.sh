# For scripts that try the package from other programs. They start in the package's folder.

package=$PWD
programs=$(mktemp -d)
trap 'rm -rf "$programs"' EXIT

# release NAME LINE... makes a new program whose only code is standard input, and releases it. It
# then has to print those lines.
release() (
  name=$1
  shift
  echo "Releasing $name"
  cd "$programs"
  stet new "$name" tool empty < /dev/null > /dev/null
  cd "$name"
  cat > src/main.stet
  stet add "$package" local/ranked_search > /dev/null
  stet release
  out/main > printed
  printf '%s\n' "$@" | diff - printed
)
