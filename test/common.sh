# What the scripts in this folder share. It has no #! line, so it isn't run as one of them.
set -e

folder=$(mktemp -d)
trap 'rm -r "$folder"' EXIT

# Makes an optimized build of tests/large/$1.stet, with the flag $2 if there is one, and sets
# $program to its path.
build() {
  program="$folder/$1$2"
  stet build "tests/large/$1.stet" ${2:+"$2"} -o "$program"
}

build_and_run() {
  build "$@"
  "$program"
}
