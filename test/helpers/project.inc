# Sets up an empty project that imports the package, and goes into it. It's removed at the end.
set -e
package=$PWD
project=$(mktemp -d)
trap 'rm -rf "$project"' EXIT
cd "$project"
mkdir src
head -n 1 "$package/package.stet" > package.stet
echo 'fn main() {}' > src/main.stet
stet add "$package" local/symcheck > /dev/null
