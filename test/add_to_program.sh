#!/bin/sh
# Follows the README as a user would, in a new program and in one that has the first version.
set -eu

package=$PWD
first_version=a1ed88e
scratch=$(mktemp -d)
trap 'rm -rf "$scratch"' EXIT

fail() {
  echo "$1" >&2
  exit 1
}

start_program() {
  stet new "$scratch/$1" tool empty
  cd "$scratch/$1"
}

# Adds the package in a folder, and leaves what stet printed in $said.
add() {
  said=$(stet add "$1" local/nearkeys 2>&1) || fail "stet add exited with $?: $said"
  case $said in
    *error* | *"NOT PROVED"*) fail "stet add complained: $said" ;;
    *"add: passed.") ;;
    *) fail "stet add didn't say that it passed: $said" ;;
  esac
}

run_readme_example() {
  sed -n '/^```stet$/,/^```$/{/^```/!p;}' "$package/README.md" > src/main.stet
  stet build
  printed=$(tmp/main)
  [ "$printed" = "$(printf 'cat, car\nvat')" ] || fail "the README's example printed: $printed"
}

start_program new
add "$package"

# Without its `must` line the package would be added too, but with a warning that it could panic.
case $said in
  *unproved*) fail "stet add left guards unproved: $said" ;;
esac

run_readme_example

if ! git -C "$package" cat-file -e "$first_version"; then
  echo "the upgrade needs commit $first_version, which this checkout lacks" > "$SKIP_FILE"
  exit 0
fi

mkdir "$scratch/first"
git -C "$package" archive "$first_version" | tar -x -C "$scratch/first"
start_program upgraded
add "$scratch/first"
run_readme_example
add "$package"
run_readme_example
