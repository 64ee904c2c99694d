# Notes

## Rules that must always hold
1. My share is my average contribution over all 120 orders in which the five of us might have
   joined.
2. The exact shares add up to the soup's full value.
3. Cooks who put in the same things get the same share.
4. A cook whose ingredients never change any combination's value gets nothing.
5. The order in which things went into the pot never alters the division.
6. Nobody sees my pantry, and I see nobody else's. When I ask for a card, I learn only who would
   swap it, and a veto's reply tells me nothing of another pantry that I couldn't already see.
   Whether a villager would swap one card for another depends on no pantry but their own.
7. Nobody adds a card that they don't hold, and no card is made or lost. A swap moves just the two
   cards agreed and a veto moves none, and neither changes the pot, the promises or the scores.
8. The explanation at supper adds up to the shares that were really served.
9. A change to my share is shown as zero only when it's exactly zero.
10. Every line that doesn't end the game is answered with a prompt at the end, and a refused line
    changes nothing.
11. Every supper is numbered and told rightly, however long the game is.
12. If I've played every supper, I see the final tally exactly once, however I leave. If I haven't,
    I see none. Ctrl-C doesn't count as leaving, and prints no tally.
13. Otto never breaks a promise, even if I veto its card.
14. I get just one veto a supper, which can't be taken back or saved for another. It lasts for one
    round, which ends when my next turn begins or the soup is served.
15. A villager adds a card that I've vetoed, within its round, just when the veto's reply said that
    he would.

## Other rules

### Suppers and scores
- Each supper is a fresh deal from the whole deck. The player gets six cards and each villager five,
  since only the player's gifts are envied.
- The player goes first at the first supper, and the first turn then moves one seat each supper.
- The stone is worth nothing.
- A share may be negative, and comes off that cook's score.
- Cooks whose exact totals are equal share a place, and may share the win.
- Only Magda sets out to copy, and only the player's best gift, which is the card that adds most to
  their share, counting all their helpings of it. She copies it if she holds it, hasn't added it yet
  and wouldn't lose by it. If it's vetoed, she doesn't set out to copy the next best.

### What's shown
- Each supper's shares and the final tally are shown as exact fractions. Previews and running scores
  are rounded to a tenth for show, and the rounding never affects a score.
- A change to the player's share that isn't zero, but would round to 0.0, is shown as an exact
  fraction with its sign, such as `-1/30`, in what's told of a turn, in the pantry and in the answer
  to `swap for`.
- For each of the player's cards that others added too, supper says what that cost or gained the
  player: the change in their whole share, had the others left that card out.

### Promises
- A promise's two cards must be in one combination, and the one it asks for can't be in the pot yet.
  A cook has one open promise at a time, and can't make one on their last turn.
- A promise is kept by adding its card at any later point, and broken by adding something else once
  the card that it asked for is in. If its cook has no turn left by then, it lapses without blame.
- Neither a swap nor a veto excuses a promise. It stands if its card is swapped away, and if a veto
  keeps Fenna from one that's due, she has broken it.
- The villagers ignore the promises of any cook who broke one at this supper or the one before.

### Swaps
- Asking for a card counts whatever the answer, and even after a swap the player can't ask again on
  that turn. It may be a card that they hold.
- A villager would swap their card for one of the player's just when all of these hold:
  - They hold it, and have a turn left at this supper.
  - Their exact share would be higher if they added the player's card to the present pot than if
    they added theirs. Promises don't count in that.
  - Otto keeps back one copy of a card that he has an open promise to add. Fenna doesn't.
  - Bram refuses if the player's share would be higher by adding his card now than their own.
- The answer gives the card's effect on the player's share. Then each willing villager has a line,
  in the order of their seats, with each kind of card that they'd take, in the pantry's order. If
  nobody would, the answer says only that, whatever the reason.
- `look` ends with the answer for as long as its terms stand. Adding water ends them as a card does.

### Vetoes
- The player may veto a card whoever holds it, and whether or not it's in the pot.
- If Otto has an open promise to add that card, the reply's second line says that he will still add
  it. Unless the promise is due, it names the card that has to go in before his turn. No other
  promise gets a warning, and nor does a refused veto.
- A villager may promise the vetoed card, and counts on another cook's promise of it.

### Reading lines
- A line may be of any length.
- A line whose first word is `offer`, `swap` or `veto` is refused for the first of these that
  applies. A refusal doesn't count as asking for a card, and doesn't spend the veto.
  1. The soup has been served.
  2. It isn't `offer CARD for CARD`, `swap for CARD`, `swap CARD with VILLAGER` or `veto CARD`. Then
     the reply shows an example. Water is a card only in an offer, where it combines with nothing.
  3. It asks for a card while the villagers disbelieve the player's promises.
  4. It breaks another rule of that move, such as by asking twice on a turn, agreeing to anything
     but the standing terms or making a second veto.
- Once the last supper is served, `quit`, `q` and the end of the input print just what an empty line
  does. Any earlier, `quit` says goodbye and the end of the input doesn't. The exit code is 0.
