#!/bin/sh
# A test that fails prints only the start of its failure, and that has to include what's wrong.
set -e
package=$PWD
project=$(mktemp -d)
trap 'rm -rf "$project"' EXIT
cd "$project"
mkdir src
head -n 1 "$package/package.stet" > package.stet
echo 'fn main() {}' > src/main.stet
stet add "$package" local/symcheck > /dev/null

prints() {
  cat > src/main.tests <<END
import local/symcheck { Laws }

test "a fold that forgets its last input" {
  symcheck.verify([$1], Laws { associative: true }, symcheck.fold, (edit context, xs) => {
    symcheck.fold(edit context, xs[..xs.size - 1])
  })
}
END
  if stet test > log 2>&1 || ! grep -qF "$2" log; then
    echo "expected the test at size $1 to fail with: $2"
    cat log
    exit 1
  fi
}

prints 33 'missing     x32'
prints 1000 'missing     x999'
