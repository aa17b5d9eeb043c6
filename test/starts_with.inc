# Sets up a project that imports the package, for the scripts that try a large failed test.
set -e
package=$PWD
project=$(mktemp -d)
trap 'rm -rf "$project"' EXIT
cd "$project"
mkdir src
head -n 1 "$package/package.stet" > package.stet
echo 'fn main() {}' > src/main.stet
stet add "$package" local/symcheck > /dev/null

# Runs a test whose body is the standard input, and expects it to fail with these first two lines.
starts_with() {
  cat > src/main.tests <<END
import local/symcheck { Laws }

test "a wrong routine" {
  set_time_limit(300s)
$(cat)
}
END
  if stet test > log 2>&1 || ! grep -qF "NotVerified { words: \"$1\\n  $2" log; then
    echo "expected this test to fail with: $1 $2"
    cat src/main.tests log
    exit 1
  fi
}
