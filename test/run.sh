#!/bin/sh
# Plays the built program, $PROGRAM, in an empty folder.
set -e

# Lines are wrapped, so the text may run over more than one.
expect_text() {
  tr -s ' \n' '  ' < out > joined
  grep -qF -- "$1" joined || { echo "expected '$1', but got: $(tail -n 40 out)"; exit 1; }
}

printf 'drop the soap\nsink the ship\npull the plug\nwait\nwait\n' | "$PROGRAM" --seed 1 > out
expect_text 'The soap goes straight to the bottom.'
expect_text 'SHIPWRECK!'
expect_text 'The last of the water goes'
expect_text 'The end.'

# A very long bath, with a new role in every turn.
awk 'BEGIN { for (i = 0; i < 20000; i++) print "pretend the cup is a whale " i "\ndunk the cup\nfix it" }' > in
"$PROGRAM" --seed 1 < in > out
expect_text 'the whale 19999'

# A role of 100,000 words, and bytes that aren't text.
awk 'BEGIN { printf "the cup is a"; for (i = 0; i < 100000; i++) printf " w" i; print " whale" }' > in
printf '\377\376\000\ndunk the whale\n' >> in
"$PROGRAM" --seed 1 < in > out
expect_text 'The cup fills right up and sinks.'

# Lines of 20,000 parts: statements, commands, adverbs, and a role that runs on.
repeat() { awk -v text="$1" 'BEGIN { for (i = 0; i < 20000; i++) printf "%s", text }'; }
{
  repeat 'the sponge is the ship, hooray and '; echo 'the cup is the ship'
  repeat 'drop the soap and '; echo 'push the ship'
  repeat 'slowly and '; echo 'sink the ship'
  printf 'the comb is a '; repeat 'big, '; echo 'bad wolf'
} > in
"$PROGRAM" --seed 1 < in > out
expect_text 'NO. The SPONGE is the ship.'
expect_text 'The soap goes straight to the bottom. (One thing at a time.)'
expect_text 'SHIPWRECK!'
expect_text 'big big bad wolf.'

# Small talk and answers with 20,000 hedges at each end.
{
  printf 'launch the ship\nput the captain aboard\n'
  repeat 'aye, I think '; echo
  repeat 'um, how about '; printf 'a whale'; repeat ' please, Admiral'; echo
  repeat 'maybe '; printf 'bananas'; repeat ' please'; echo
} > in
"$PROGRAM" --seed 3 < in > out
expect_text 'YES. The bottle is the whale.'
expect_text '"BANANAS. Don'

# A command and a statement with the whole of a name that has 20,000 parts.
name="the $(repeat 'cat and ')dog in the hat"
printf '%s\n' "the cup is $name" "dunk $name" "you are the Admiral, $name is the cup" > in
"$PROGRAM" --seed 3 < in > out
expect_text 'The cup fills right up and sinks.'
expect_text 'dog in the hat. Good remembering.'

# A warning, a name and a denial, each with 20,000 parts.
{
  echo 'the comb is a big bad wolf'
  printf "don't splash"; repeat ', pull the plug'; echo
  printf 'sink the big, '; repeat 'old, '; echo 'grey piano'
  repeat 'there is no wind, '; echo 'there is no ship'
} > in
"$PROGRAM" --seed 3 < in > out
expect_text 'you say aloud.'
expect_text 'Nothing here goes by that name.'
expect_text 'It is NOT pretend.'

# Reasons with 20,000 parts, before and after "because", and then 20,000 reasons.
{
  printf 'launch the ship\nsink the ship\nfix the ship\n'
  repeat 'no, I think '; printf 'it sank because of the moon'; repeat '!"'; echo
  printf 'because '; repeat 'the sponge is the ship, because '; echo 'I say so'
  printf 'the '; repeat 'big because '; echo 'old piano sank because of the moon'
  awk 'BEGIN { for (i = 0; i < 10000; i++) print "because of captain " i "\nbecause of wave " i }'
  echo 'sink the ship'
} > in
"$PROGRAM" --seed 3 < in > out
expect_text 'YES. The ship sank because of the moon."'
expect_text "That's not a proper reason."
expect_text "But that hasn't HAPPENED."
expect_text 'The ship sank AGAIN, because of wave 9999!'
expect_text 'captain 9999, and then the ship sank because of wave 9999. The end.'

# A line of 20,000 skips drops one bit. 20,000 lines of them stop at the plug.
{
  repeat 'skip it and '; echo 'skip'
  awk 'BEGIN { for (i = 0; i < 20000; i++) print "skip" }'
} > in
"$PROGRAM" --seed 3 < in > out
expect_text 'Put the captain on the ship, quick." (One thing at a time.)'
expect_text "Pull the plug, Sea King. I'm ready.\" > skip Nell: \"We can't skip THAT."
# The ship never left the edge, so she didn't ask for that bit, and it wasn't skipped.
expect_text 'First we came home, a hundred years old. The end.'

# A relation, hedges, a password, an apology, a place and a denied name, each with 20,000 parts.
{
  printf 'launch the ship\nput the captain aboard\n'
  repeat 'um, please '; printf 'hint'; repeat ' please, Admiral'; echo
  echo 'a whale'
  printf 'my '; repeat 'very '; echo 'secret password is bananas'
  printf 'the whale is a friend'; repeat ' of a friend'; echo ' of the captain'
  printf 'skip\nskip\nskip\nskip\nskip\n'
  repeat 'not the whale, '; echo
  repeat 'oh, '; printf 'sorry'; repeat ', pull the plug'; echo
  printf 'take the captain '; repeat 'off the ship '; echo 'onto the floor'
} > in
"$PROGRAM" --seed 3 < in > out
expect_text '(Try: the bottle is the penguin)'
expect_text '"BANANAS. Don'
expect_text "of the captain Nell: \"I'll write that in the log."
expect_text 'You FORGOT? The bottle is the whale!'
expect_text "That's all right. You're only learning."
expect_text 'The duck lands on the bathroom floor.'
