# What the scripts here have in common. This has no #! line, so `stet test` doesn't run it by itself.
set -e

# A script's own files go in $folder. A game that imports racing_arena has to be inside the package,
# so it goes in $games.
mkdir -p tmp
folder=$(mktemp -d)
games=$(mktemp -d "$PWD/tmp/games_XXXXXX")
trap 'rm -rf "$folder" "$games"' EXIT

# Makes an optimized build of the given file, as $program.
program=$folder/program
build() {
  stet build "$1" -o "$program"
}

# Runs a command, which has to succeed and print just what's on this function's standard input.
expect_output() {
  "$@" < /dev/null > "$folder/output"
  diff - "$folder/output"
}

# Prints the section of README.md that has the given title.
readme_section() {
  awk -v heading="## $1" '/^## / { is_wanted = ($0 == heading) } is_wanted' README.md
}

# Saves the examples in the Markdown on standard input, as $games/example_1.stet and so on.
save_examples() {
  awk -v games="$games" '
    /^```stet$/ { file = games "/example_" ++count ".stet"; next }
    /^```$/ { file = "" }
    file { sub("games/racing_arena", "racing_arena"); print > file }
  '

  [ -s "$games/example_1.stet" ] || { echo "An example is missing from README.md"; exit 1; }
}
