# Other scripts source this from the package's top folder. It leaves them in a new project that
# imports the package, and that's removed when they exit. $package is the folder that they were in.
package=$PWD
project=$(mktemp -d)
trap 'rm -rf "$project"' EXIT
cd "$project"
stet new . tool empty
stet add "$package" local/cyclefree
rm -f src/*.tests
