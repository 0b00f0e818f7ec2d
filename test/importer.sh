# The shell scripts in this folder source this, to start in a new program that has the package added.
# It leaves what `stet add` printed in added.txt. It has no #! line, so it isn't a script itself.

package=$PWD
program=$(mktemp -d)
trap 'rm -rf "$program"' EXIT
cd "$program"

stet new . tool empty
rm -f src/main.tests
stet add "$package" local/lifestories > added.txt 2>&1 || { cat added.txt; exit 1; }
