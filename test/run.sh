#!/bin/sh
# Plays the built program, $PROGRAM. It runs in an empty folder.
set -eu

expect_text() {
  grep -qF -- "$1" out || { echo "expected '$1', but got: $(tail -n 40 out)"; exit 1; }
}

play_to_the_end() {
  printf '%s\n' mikadur torib numela gallav husseka ruggeza vorrin zolif mitavvul suneza smidja \
    miyaddul pallam
}

play_to_the_end | "$PROGRAM" > out
expect_text 'we say smidja'
expect_text 'You have given the yard 5 of the 31 words'

# Neither a 20 MB line, nor bytes that aren't text, nor a long session stops the launch.
{
  head -c 20000000 /dev/zero | tr '\0' k
  printf '\n\377\376\033[2J\n'
  yes golliv | head -n 20000
  play_to_the_end
} | "$PROGRAM" > out
expect_text 'You have given the yard 5 of the 31 words'

# The built program has the language that yard 999 has always had. A root is heard past 20 MB
# of endings.
{
  printf bazuh
  yes ojed | head -n 5000000 | tr -d '\n'
  printf '\n'
  printf '%s\n' bazuh remoked falages nevirihoj fasaretoj fasatemoj taguloj sevohed sahuvoj bavul \
    fasatemoj hekovedoj netivikoj
} | "$PROGRAM" --yard 999 > out
expect_text 'This is yard 999,'
expect_text 'I hear b-z-h in that'
expect_text 'the game with --yard 1.'

# A game that starts at the last job has adopted nothing, however long it goes on.
{
  yes words | head -n 5000
  printf '%s\n' pallam
} | "$PROGRAM" --job 13 > out
expect_text 'The ship sails on the evening tide.'
expect_text 'the game with --yard 2.'

status=0
"$PROGRAM" --yard 1000 < /dev/null > out 2> err || status=$?
if [ "$status" != 2 ] || [ -s out ] || ! grep -q yard err; then
  echo "--yard 1000 exited with $status: $(cat out err)"
  exit 1
fi
