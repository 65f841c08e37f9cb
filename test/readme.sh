#!/bin/sh
# Runs the commands in README.md, and expects the tables that it shows. The built program, $PROGRAM,
# stands in for the build. library.sh runs the library's example.
set -eu

readme=$PWD/README.md
scratch=$(mktemp -d)
trap 'rm -rf "$scratch"' EXIT
cd "$scratch"

# Prints what's in the fenced blocks of one language.
blocks() { sed -n '/^```'"$1"'$/,/^```$/p' "$readme" | sed '/^```/d'; }

mkdir tmp
cp "$PROGRAM" tmp/splits
blocks sh | sed '/^stet build /d' > commands
sh -e commands > out
test -s out
blocks text | diff - out
