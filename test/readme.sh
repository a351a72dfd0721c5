#!/bin/sh
# Runs each example in README.md. It must print what the comments beside its `Console.print` say.
set -eu

folder=tmp/readme
rm -rf "$folder"
mkdir -p "$folder"
trap 'rm -rf "$folder"' EXIT

awk -v folder="$folder" '
  /^```$/ { file = "" }
  file { sub("local/stablegraph", "stablegraph"); print > file }
  /^```stet$/ { file = folder "/example" ++count ".stet" }
' README.md

for example in "$folder"/*.stet; do
  stet run "$example" > "$folder/printed.txt"
  sed -n 's|.*Console\.print.*  // ||p' "$example" | diff - "$folder/printed.txt"
done

# tests/links.tests tests the example's editor, so it must have that very code.
editor_in() { awk '/^data Part / { found = 1 } found { print } found && /^}$/ { exit }' "$1"; }

editor_in README.md > "$folder/editor.txt"
grep -q '^fn Editor.compact' "$folder/editor.txt"
editor_in tests/links.tests | diff "$folder/editor.txt" -
