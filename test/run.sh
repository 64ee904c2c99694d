#!/bin/sh
# Runs the built program, $PROGRAM, in an empty folder.
set -eu

deck="onion carrot celery potato leek tomato basil beans chili bacon fish cream lemon"

# Plays a game of 2,000 suppers from the lines on standard input, and saves what's printed in $1.
# The game has to end, every line has to fit a terminal, and Otto has to keep his word.
play_long_game() {
  "$PROGRAM" --seed 1 --suppers 2000 > "$1"
  [ "$(grep -c 'Supper is served' "$1")" = 2000 ]
  [ "$(grep -c 'Spoonfuls in all' "$1")" = 1 ]
  awk 'length > 80 || /^Otto .* not the promised/ { print; bad = 1 } END { exit bad }' "$1"
}

# A whole game, with a line that isn't UTF-8 and a look at the cookbook on the way.
{
  printf '\377\376\ncookbook\n'
  for supper in 1 2 3 4 5; do printf '1\n1\n1\n\n'; done
} | "$PROGRAM" > out
grep -q "I don't know that one" out
grep -q 'tomato + basil' out
[ "$(grep -c 'Supper is served' out)" = 5 ]
grep -q 'Spoonfuls in all' out

# It answers each line as it comes, without waiting for the input to end.
mkfifo moves
"$PROGRAM" --seed 1 < moves > live &
exec 3> moves
echo pass >&3
tries=0
until grep -q 'on turn 2 of 3' live; do
  tries=$((tries + 1))
  [ "$tries" -le 300 ] || { echo "no answer to a move"; exit 1; }
  sleep 0.1
done
exec 3>&-
wait $!

# A line may be of any length.
{ head -c 20000000 /dev/zero | tr '\0' ' '; echo pass; } | "$PROGRAM" --seed 1 > wide
grep -q 'You add water' wide

# A long game, with a question at each supper.
awk 'BEGIN { for (i = 0; i < 2000; i++) printf "%d\n1\n1\nwhy bram\n\n", i % 2 + 1 }' |
  play_long_game long

# Each of its suppers is numbered, has fifteen turns told and is served, in that order.
awk 'BEGIN {
  for (i = 1; i <= 2000; i++) {
    print "===== Supper " i " of 2000 ====="
    for (turn = 0; turn < 15; turn++) print (i - 1 + turn) % 5
    print "----- Supper is served -----"
  }
}' > expected
awk 'BEGIN { split("You Magda Otto Fenna Bram", names); for (at in names) seat[names[at]] = at - 1 }
  /====|----/ { print }
  /^[A-Z][a-z]+ adds? / { print seat[$1] }' long | cmp - expected

# A long game with a try for a swap on every turn. Each villager swaps at least once.
awk -v deck="$deck" 'BEGIN {
  split(deck, cards)
  split("magda otto fenna bram", cooks)
  for (turn = 0; turn < 6000; turn++) {
    print "swap for " cards[turn % 13 + 1] "\nlook"
    for (at = 1; at <= 13; at++) print "swap " cards[at] " with " cooks[turn % 4 + 1]
    print (turn % 3 == 2 ? "1\n" : "1")
  }
}' | play_long_game swapping
for cook in Magda Otto Fenna Bram; do grep -q "^You give $cook " swapping; done

# A long game with a try for a veto on every turn. One a supper is allowed, and in its round nobody
# but the player adds that card, unless it's Otto and he has promised it.
awk -v deck="$deck" 'BEGIN {
  split(deck, cards)
  for (turn = 0; turn < 6000; turn++) {
    print (turn % 3 < int(turn / 3) % 3 ? "veto" : "veto " cards[turn % 13 + 1])
    print (turn % 3 == 2 ? "1\n" : "1")
  }
}' | play_long_game vetoing
[ "$(grep -c '^You veto' vetoing)" = 2000 ]
awk '/^You veto/ { card = $3 }
  /^Your pantry|Supper is served/ { card = "" }
  card != "" && $0 ~ "^[A-Z][a-z]+ adds " card && !/^Otto adds [a-z]+, as promised/ { print; bad = 1 }
  END { exit bad }' vetoing

# Otto adds the card in that round just when the reply said that he would, and it often does say so.
awk '/^You veto/ { card = $3; wanted = ""; is_foretold = 0; is_added = 0 }
  /^Otto will still add/ { if ($9 == "if") wanted = $10; else is_foretold = 1 }
  wanted != "" && $0 ~ "^(You add|Magda adds) " wanted { is_foretold = 1 }
  card != "" && $0 ~ "^Otto adds " card { is_added = 1; added++ }
  card != "" && /^Your pantry|Supper is served/ {
    if (is_added != is_foretold) { print "the reply to a veto was untrue, before line " NR; bad = 1 }
    card = ""
  }
  END { exit bad || added < 10 }' vetoing
