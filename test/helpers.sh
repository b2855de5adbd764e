# What the scripts here have in common. This has no #! line, so `stet test` doesn't run it by itself.
set -e

# A script's own files go in $folder. A game that imports racing_arena has to be inside the package,
# so it goes in $games.
mkdir -p tmp
folder=$(mktemp -d)
games=$(mktemp -d "$PWD/tmp/games_XXXXXX")
trap 'rm -rf "$folder" "$games"' EXIT

# Makes an optimized build of the given file, as $program.
program=$folder/program
build() {
  stet build "$1" -o "$program"
}

# Runs a command, which has to succeed and print just what's on this function's standard input.
expect_output() {
  "$@" < /dev/null > "$folder/output"
  diff - "$folder/output"
}
