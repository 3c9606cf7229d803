# A script reads this in to move to a new program that has added the package, as README.md says to.
# The program is outside this project, so it sees only what a user's would.
package=$PWD
caller=$(mktemp -d)
trap 'rm -rf "$caller"' EXIT
cd "$caller"
mkdir src
grep '^stet ' "$package/package.stet" > package.stet
echo 'fn main() {}' > src/main.stet

# Prints what went wrong, and what the last command logged.
fail() {
  echo "$1"
  cat log
  exit 1
}

stet add "$package" local/eventmask > log 2>&1 || fail "the package couldn't be added"
echo '  may use Random' >> package.stet
