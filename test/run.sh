#!/bin/sh
# Plays the built program, $PROGRAM. It runs in an empty folder.
set -eu

expect_text() {
  grep -qF -- "$1" out || { echo "expected '$1', but got: $(tail -n 40 out)"; exit 1; }
}

play_to_the_end() {
  printf '%s\n' mikadur torib numela gallav husseka ruggeza vorrin zolif mitavvul suneza smidja \
    miyaddul pallam
}

play_to_the_end | "$PROGRAM" > out
expect_text 'we say smidja'
expect_text 'You have given the yard 5 of the 31 words'

# Neither a 20 MB line, nor bytes that aren't text, nor a long session stops the launch.
{
  head -c 20000000 /dev/zero | tr '\0' k
  printf '\n\377\376\033[2J\n'
  yes golliv | head -n 20000
  play_to_the_end
} | "$PROGRAM" > out
expect_text 'You have given the yard 5 of the 31 words'
