#!/bin/sh
# A program whose routine does anything but move and combine its elements mustn't build. It's a
# project of its own, since code inside the package is allowed to compare elements.
. test/helpers/project.inc

# Writes a routine with one more line, in a program or in a test, and checks the project. Stet
# allows a test some things that it refuses a program, so each misuse is tried in both.
check_with() {
  case $1 in
    program) file=src/main.stet opening='fn main()' ;;
    test) file=src/main.tests opening='test "a routine"' ;;
  esac

  echo 'fn main() {}' > src/main.stet
  rm -f src/main.tests
  cat > $file <<END
import local/symcheck

$opening {
  var kept = List<symcheck.Element>()
  kept.clear()
  _ = symcheck.record(2, (edit context, xs) => {
    $2
    [context.combine(xs[0], xs[1])]
  })
}
END
  stet check > log 2>&1
}

refused() {
  if check_with $place "$2" || ! grep -q "error: $1:" log; then
    echo "expected the error $1, in a $place, for: $2"
    cat log
    exit 1
  fi
}

for place in program test; do
  check_with $place '_ = context.combine(xs[1], xs[0])' || { cat log; exit 1; }

  refused not-comparable 'if xs[0] == xs[1] { return [] }'
  refused not-comparable 'if xs[0] < xs[1] { return [] }'
  refused unmet-trait 'if Set.of(xs).size == 1 { return [] }'
  refused private-field 'if xs[0].id == 0 { return [] }'
  refused not-printable 'if "{xs[0]}" == "" { return [] }'
  refused private-field '_ = symcheck.Element { run_size: 2, id: 0 }'
  refused capture-edited 'kept.push(xs[0])'
  refused move-borrowed '_ = [context]'
  refused unmet-trait '_ = copy context'
done

# Stet lets a test copy most unique values. With its copy, this routine would pass x1 * x0 off as
# x0 * x1.
echo 'fn main() {}' > src/main.stet
cat > src/main.tests <<END
import local/symcheck { Laws }

test "a routine that swaps its operands" {
  symcheck.verify([2], Laws {}, symcheck.fold, (edit context, xs) => {
    var worker = copy context
    _ = context.combine(xs[0], xs[1])
    [worker.combine(xs[1], xs[0])]
  })
}
END
if stet test > log 2>&1 || ! grep -q "error: unmet-trait:" log; then
  echo "expected the error unmet-trait for a test that copies the context"
  cat log
  exit 1
fi
