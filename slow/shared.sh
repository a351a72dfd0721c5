# What the two checks beside this file share. They read it in, so it isn't run by itself.

# Moves to a new program that has added the package, as a user would. Adding it must bring no
# warning of panics or endless loops.
start_program() {
  package=$PWD
  program=$(mktemp -d)
  trap 'rm -rf "$program"' EXIT
  cd "$program"
  stet new . tool empty

  stet add "$package" local/stablegraph > added.txt 2>&1 || { cat added.txt; exit 1; }
  if grep -E 'panic|may not terminate' added.txt; then exit 1; fi
}

# Proves the program and runs it. It must print just these lines.
prove_and_expect() {
  stet prove
  stet run src/main.stet > printed.txt
  printf '%s\n' "$@" | diff - printed.txt
}
