# Notes

## Open questions about the spec
- **Can a share be negative?** Flavors clash, so a cook can make the soup worse on average. The
  share then stays negative and comes off that cook's score. Raising it to zero would stop the
  shares from adding up to the soup's value.
- **Is the stone worth anything?** No. Nobody brought it, so any value that it had couldn't be
  shared by contribution.

## Rules that must always hold
1. My share is my average contribution over all 120 orders in which the five of us might have joined.
2. The exact shares add up to the soup's full value.
3. Cooks who put in the same things get the same share.
4. A cook whose ingredients never change any combination's value gets nothing.
5. The order in which things went into the pot never alters the division.
6. Nobody sees my pantry, I see nobody else's, and nobody adds a card that they don't hold.
7. The explanation at supper adds up to the shares that were really served.
