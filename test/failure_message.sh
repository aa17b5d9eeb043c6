#!/bin/sh
# A test that fails prints only the start of its failure, and that has to include what's wrong.
set -e
package=$PWD
project=$(mktemp -d)
trap 'rm -rf "$project"' EXIT
cd "$project"
mkdir src
head -n 1 "$package/package.stet" > package.stet
echo 'fn main() {}' > src/main.stet
stet add "$package" local/symcheck > /dev/null

prints() {
  cat > src/main.tests <<END
import local/symcheck { Context, Element, Laws }

pub fn summed_in_stages(edit context: Context, xs: [Element]) -> List<Element> {
  var sum = xs[0]
  for at in 1..xs.size {
    context.name_stage("add {at}")
    sum = context.combine(sum, xs[at])
  }

  [sum]
}

test "a fold that forgets an input" {
  set_time_limit(300s)
  symcheck.verify($1, Laws { associative: true }, symcheck.fold, (edit context, xs) => {
    kept = $2
    symcheck.fold(edit context, kept)
  })
}
END
  if stet test > log 2>&1 || ! grep -qF "$3" log; then
    echo "expected the test at sizes $1 to fail with: $3"
    cat log
    exit 1
  fi
}

prints '[33]' 'xs[..32]' 'missing     x32'
prints '[1000]' 'xs[..999]' 'missing     x999'

# This one only forgets the odd one out, so the sizes that pass and fail alternate.
prints 'symcheck.sizes_from(2, 64)' 'xs[..xs.size - xs.size % 2]' 'missing     x2'

prints '[1_000_000]' 'xs[..500_000] + xs[500_001..]' 'wrong step  500000: [x0-x499999] * [x500001]'

# Only the small size fails here, but the large one has a stage for each step.
prints '[3, 600_000]' 'if xs.size == 3 { copy xs[..2] } else { summed_in_stages(edit context, xs) }' \
  'missing     x2'
