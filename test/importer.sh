#!/bin/sh
# A program that calls the package outside its tests proves many of the package's claims again, and
# without proofs/found. Its proof has to pass, even with a check inside a check.
. test/helpers/project.inc

cat > src/main.stet <<END
import local/symcheck { Laws }

fn check(size: Size) -> symcheck.Report {
  claim if succeeds { result.covers(size) }

  symcheck.verify([size], Laws { associative: true }, symcheck.fold, (edit context, xs) => {
    _ = symcheck.record(2, symcheck.scan)
    [symcheck.suffix_scan(edit context, xs)[0]]
  })
}

fn main() { Console.print("{check(5)}") }
END
stet prove --fresh
