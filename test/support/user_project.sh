# For a script to source, from the top of the package. It moves to a new project that has added the
# package as lab/units, and which is removed when the script ends. $package is the package's folder.

package=$PWD
folder=$(mktemp -d)
trap 'rm -rf "$folder"' EXIT
cd "$folder"
stet new user tool empty
cd user
stet add "$package" lab/units
rm -f src/*.tests

# Prints $2 once for each number up to $1, with that number in place of N.
numbered() {
  for n in $(seq "$1"); do echo "$2" | sed "s/N/$n/g"; done
}
