#!/bin/sh
# Tests the output and exit codes of the built program, $PROGRAM. It runs in an empty folder.
set -eu

# Runs a command, saves what it prints in the files out and err, and checks its exit code.
expect_exit() {
  expected_code=$1
  shift
  code=0
  "$@" > out 2> err || code=$?
  if [ "$code" != "$expected_code" ]; then
    echo "$*: expected exit code $expected_code, but got $code: $(cat err)"
    exit 1
  fi
}

expect_text() {
  grep -qF -- "$2" "$1" || { echo "expected '$2' in $1, but got: $(cat "$1")"; exit 1; }
}

expect_exit 0 "$PROGRAM" "Rosa's Bakery" --seed 3 -o saved.svg
expect_exit 0 "$PROGRAM" "Rosa's Bakery" --seed 3
cmp saved.svg out

expect_exit 1 "$PROGRAM" Bo -o missing/duck.svg
expect_text err 'no such file or folder'

expect_exit 2 "$PROGRAM" ""
expect_text err 'at least one letter'

# About the longest name that fits, and one that's far too long.
expect_exit 0 "$PROGRAM" "$(yes Quack | head -n 24 | tr '\n' ' ')" --seed 18446744073709551615
expect_text out '</svg>'
expect_exit 2 "$PROGRAM" "$(yes Quack | head -n 10000 | tr '\n' ' ')"
expect_text err 'too long'

# The same for one word that's joined by marks, and for one of nothing but minus signs.
expect_exit 0 "$PROGRAM" "$(yes Quack | head -n 20 | tr '\n' '/')"
expect_text out '</svg>'
expect_exit 2 "$PROGRAM" "$(yes 'Quack-,(-1,0' | head -n 5000 | tr '\n' '/')"
expect_text err 'too long'
expect_exit 2 "$PROGRAM" -- "$(yes - | head -n 60000 | tr -d '\n')5"
expect_text err 'too long'

# The same with every choice, for the most lines and about the longest motto.
line='Duck Duck Duck Duck Duck Duck'
expect_exit 0 "$PROGRAM" "$line|$line|$line|$line|$line|$line" --palette plum --lettering italic \
  --ink 2e1503 --motto 'Purveyors of fine hams to the gentry since 1887'
expect_text out '</svg>'
expect_exit 2 "$PROGRAM" "$(yes Quack | head -n 10000 | tr '\n' '|')Quack"
expect_text err 'too long'
expect_exit 2 "$PROGRAM" Bo --motto "$(yes Quack, | head -n 10000 | tr '\n' ' ')"
expect_text err 'motto is too long'
expect_exit 2 "$PROGRAM" Bo --ink "$(yes 2e1503 | head -n 10000 | tr -d '\n')"
expect_text err 'six hex digits'

expect_exit 0 "$PROGRAM" --help
expect_text out usage
for choice in '|' --motto --ink 'teal, red, green, blue, plum' 'plain, serif, italic, serif-italic'; do
  expect_text out "$choice"
done

# The example in --help runs as it's shown.
example=$(sed -n 's/^ *hold-still-duck //p' out)
eval "expect_exit 0 \"\$PROGRAM\" $example"
expect_text duck.svg "fill='#2e1503'"
