#!/bin/sh
# Runs each example in README.md. It must print what the comments beside its `Console.print` say.
set -eu

folder=tmp/readme
rm -rf "$folder"
mkdir -p "$folder"
trap 'rm -rf "$folder"' EXIT

awk -v folder="$folder" '
  /^```$/ { file = "" }
  file { sub("local/stablegraph", "stablegraph"); print > file }
  /^```stet$/ { file = folder "/example" ++count ".stet" }
' README.md

for example in "$folder"/*.stet; do
  stet run "$example" > "$folder/printed.txt"
  sed -n 's|.*Console\.print.*  // ||p' "$example" | diff - "$folder/printed.txt"
done
