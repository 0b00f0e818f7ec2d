# The shell scripts in this folder source this. It follows README.md's commands to make a new program
# that has the package added, and leaves what they printed in ../setup.txt. It has no #! line, so it
# isn't a script itself.

package=$PWD
work=$(mktemp -d)
trap 'rm -rf "$work"' EXIT
cd "$work"
ln -s "$package" lifestories

# Prints what's in the README's nth block of this kind.
block() {
  awk -v kind="$1" -v n="$2" '
    /^```/ { is_inside = $0 == "```" kind && ++count == n; next }
    is_inside
  ' "$package/README.md"
}

block sh 1 | sh -e > setup.txt 2>&1 || { cat setup.txt; exit 1; }
cd pickups
