#!/bin/sh
# Tests the output and exit codes of the built program, $PROGRAM. It runs in an empty folder.
set -eu

# Runs a command, saves what it prints in the files out and err, and checks its exit code.
expect_exit() {
  expected_code=$1
  shift
  code=0
  "$@" > out 2> err || code=$?
  if [ "$code" != "$expected_code" ]; then
    echo "$*: expected exit code $expected_code, but got $code: $(cat err)"
    exit 1
  fi
}

expect_text() {
  grep -qF -- "$2" "$1" || { echo "expected '$2' in $1, but got: $(cat "$1")"; exit 1; }
}

printf 'person ana Z\nperson ben Z\n' > team
cat > published <<END
primary ana 2027-01-04T00:00Z 2027-01-08T00:00Z
backup ben 2027-01-04T00:00Z 2027-01-08T00:00Z
END
expect_exit 0 "$PROGRAM" team published --now 2027-01-06T00:00Z
head -n 2 out | diff published -
expect_text out 'no changes'

# README.md's example has to run as it's shown, on the input that it shows, and print what it shows.
project=$(dirname "$0")/..
cp -R "$project/example" example
cat example/team.txt example/calendar.txt > given
expect_exit 0 "$PROGRAM" $(sed -n 's|^out/oncall ||p' "$project/README.md")

# Checks that a file has each line of README.md's blocks of this kind.
expect_shown() {
  sed -n "/^\`\`\`$1\$/,/^\`\`\`\$/p" "$project/README.md" | grep -v '^```' > shown
  while IFS= read -r line; do expect_text "$2" "$line"; done < shown
}

expect_shown input given
expect_shown output out

echo 'away ben 2027-01-07' > vacation
expect_exit 1 "$PROGRAM" team published vacation --now 2027-01-06T00:00Z
expect_text out 'gap backup 2027-01-07T00:00Z 2027-01-08T00:00Z'

# The shell empties a file before the program reads it, so its turns mustn't be planned afresh.
ln -s calendar link
for files in 'calendar > calendar' 'link > calendar' '- < calendar > link' 'calendar >> calendar'; do
  cp published calendar
  expect_exit 2 sh -c "\"\$PROGRAM\" --now 2027-01-06T00:00Z --until 2027-01-09T00:00Z team $files"
  expect_text err 'is also the output'
  case $files in
    *'>>'*) diff published calendar ;;
    *) test ! -s calendar ;;
  esac
done

# Only a file can be overwritten. A device, such as a terminal, may be both input and output.
"$PROGRAM" team published - --now 2027-01-06T00:00Z < /dev/null > /dev/null

expect_exit 2 "$PROGRAM" missing
expect_text err 'no such file or folder'

expect_exit 0 "$PROGRAM" --help
expect_text out usage
