# Helpers for the scripts that release a user's program. They start in the package's folder.
set -e
package=$PWD
folder=$(mktemp -d)
trap 'rm -rf "$folder"' EXIT

# Moves to a new project from the given starter, and adds the package.
start_project() {
  stet new "$folder/user" "$@"
  cd "$folder/user"
  stet add "$package" stats/isotonic
}

# Releases the program on standard input, which has to print the given lines.
expect_release() {
  rm -f src/*.tests
  cat > src/main.stet
  stet release
  test "$(out/main)" = "$(printf '%s\n' "$@")"
}
