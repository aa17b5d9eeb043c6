#!/bin/sh
# README.md's examples run as they're shown, in a project that imports the package.
. test/helpers/project.inc

# Prints the block of the language $1 that comes $2th in README.md.
block() {
  awk -v opening='```'"$1" -v wanted="$2" '
    /^```/ { is_wanted = $0 == opening && ++count == wanted; next }
    is_wanted
  ' "$package/README.md"
}

expect_output() {
  stet run > printed
  block text "$1" | diff - printed
}

block stet 1 > src/main.stet
expect_output 1

block stet 2 > src/main.tests
stet test
block stet 2 | sed 's/, commutative: true//' > src/main.tests
stet test 2>&1 | grep -qF 'NotVerified { words: "At size 3, output 0 is wrong:'
rm src/main.tests

block stet 3 > src/main.stet
expect_output 2
