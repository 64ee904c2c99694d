# Notes

## Open questions about the spec
None.

## Rules that must always hold
1. My share is my average contribution over all 120 orders in which the five of us might have joined.
2. The exact shares add up to the soup's full value.
3. Cooks who put in the same things get the same share.
4. A cook whose ingredients never change any combination's value gets nothing.
5. The order in which things went into the pot never alters the division.
6. Nobody sees my pantry, I see nobody else's, and nobody adds a card that they don't hold. When I
   ask for a card, the answer tells me nothing of another pantry but who would swap that card.
   Whether a villager would swap one card for another depends on no pantry but their own.
7. The explanation at supper adds up to the shares that were really served.
8. Every line that doesn't end the game is answered with a prompt at the end, and a refused line
   changes nothing.
9. If I've played every supper, I see the final tally exactly once, however I leave. If I haven't, I
   see none. Ctrl-C doesn't count as leaving, and prints no tally.
10. A change to my share is shown as zero only when it's exactly zero.
11. Every supper is numbered and told rightly, however long the game is.
12. A swap moves just the two cards agreed. No card is made or lost, and the pot, the promises and
    the scores stay as they were.
13. Otto never breaks a promise, even if I veto its card.
14. I get just one veto a supper, and it never outlasts its round.
15. Vetoing moves no card, and changes no share or score by itself.
16. A villager adds a card that I've vetoed, within its round, just when the veto's reply said that
    he would.
17. A veto's reply tells me nothing of a hidden pantry that I couldn't already see.

## Other rules
- A share may be negative, and comes off that cook's score.
- The stone is worth nothing.
- Each supper is a fresh deal from the whole deck. The player gets six cards and each villager five,
  since only the player's gifts are envied.
- The player goes first at the first supper, and the first turn then moves one seat each supper.
- Each supper's shares and the final tally are shown as exact fractions. Previews and running scores
  are rounded to a tenth for show, and the rounding never affects a score.
- A change to the player's share that isn't zero, but would round to 0.0, is shown as an exact
  fraction with its sign, such as `-1/30`, in what's told of a turn, in the pantry and in the answer
  to `swap for`.
- For each of the player's cards that others added too, supper says what that cost or gained the
  player: the change in their whole share, had the others left that card out.
- Cooks whose exact totals are equal share a place, and may share the win.
- Only Magda sets out to copy, and only the player's single best gift.
- The player's best gift is the card that adds most to their share, counting all their helpings of
  it. Magda copies it if she holds it, hasn't added it yet and wouldn't lose by it.
  If it's vetoed, she doesn't set out to copy the next best.
- A promise is made before adding a card, and doesn't use up the turn. Its two cards must be in one
  combination, and the one it asks for can't be in the pot yet. A cook has one open promise at a
  time, and can't make one on their last turn.
- A promise is kept by adding its card at any later point, and broken by adding something else once
  the card that it asked for is in. If its cook has no turn left by then, it lapses without blame.
- The villagers ignore the promises of a cook who broke one at this supper or the one before.
- The player may ask for one card a turn, whatever the answer, and even after a swap can't ask again.
  It may be a card that they hold. Asking changes nothing else in the game.
- A villager would swap their card for one of the player's just when all of these hold:
  - They hold it, and have a turn left at this supper.
  - Their exact share would be higher if they added the player's card to the present pot than if
    they added theirs. Promises don't count in that.
  - Otto keeps back one copy of a card that he has an open promise to add. Fenna doesn't.
  - Bram refuses if the player's share would be higher by adding his card now than their own.
- The answer gives the card's effect on the player's share. Then each willing villager has a line, in
  the order of their seats, with each kind of card that they'd take, in the pantry's order. If nobody
  would, the answer says only that, whatever the reason.
- The terms stand, and `look` ends with the answer, until the player swaps or adds a card, even
  water. Making an offer or a veto doesn't end them.
- A promise stands even if its card is swapped away. A card's credit goes to whoever adds it.
- A line whose first word is `swap` is refused for the first of these that applies, and a refusal
  doesn't count as asking:
  1. The soup has been served.
  2. It isn't `swap for CARD` or `swap CARD with VILLAGER`. Water isn't a card here.
  3. It asks while the villagers disbelieve the player's promises.
  4. It asks again on the same turn.
  5. It agrees to anything but the standing terms.
- On their turn, the player may veto any card but water, whoever holds it and whether or not it's in
  the pot. That doesn't use up the turn, and the reply is the same whoever holds the card.
- If a veto goes through while Otto has an open promise to add that card, the reply's second line
  says that he will still add it. Unless the promise is due, it names the card that has to go in
  before his turn. No other promise gets a warning, and nor does a refused veto.
- A veto lasts until the player's next turn begins or the soup is served. It can't be taken back, or
  saved for another supper.
- While a veto lasts, each villager chooses as usual from their other cards and water, and keeps the
  vetoed one. The player may still add it. Otto's word outranks a veto, so he adds the card just
  when his promise of it is due.
- A veto excuses no promise: if it keeps Fenna from one that's due, she has broken it. A villager may
  still promise the vetoed card, and still counts on another cook's promise of it.
- A veto makes no difference to who would swap what. `look` and the telling of turns don't mention
  it.
- A line whose first word is `veto` is refused for the first of these that applies, and a refusal
  doesn't spend the veto:
  1. The soup has been served.
  2. It isn't `veto CARD`. Water isn't a card here.
  3. The player has already vetoed at this supper.
- A line may be of any length.
- A line whose first word is `offer`, and that isn't `offer CARD for CARD`, is shown an example. Once
  the soup is served, it's told so instead. Water counts as a card here, and combines with nothing.
- Once the last supper is served, `quit`, `q` and the end of the input print just what an empty line
  does. Any earlier, `quit` says goodbye and the end of the input doesn't. The exit code is 0.
