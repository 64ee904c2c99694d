# Reviews

## 2027-01-09: the whole game, with the veto (62b84ec)
**No bug found.**

### What was tried
- A separate model of the game, which averages over the 120 orders and was given only the deals. It
  follows NOTES.md, and the code for the wording and the villagers' tastes. It played 2,000 drawn
  games (19,776 suppers) that mixed vetoes, swaps, offers, bluffs, refusals, `look` and `why`, in
  mixed case and spacing. They included tied winners, negative shares and cooks with the same gifts.
  From the first supper on, the built program matched it word for word, within 80 columns.
- The 7 cases of ticket.jsonl and the 15 of turns.jsonl match exactly. The 15 of examples.jsonl
  differ only by the prompt that the ticket changed.
- Odd lines: tabs, CRLF, a byte order mark, NUL, bad UTF-8, commands used as cards' names, extreme
  numbers, no last newline, and lines of up to 200 MB. None crashed it or took a second.
- Extreme and malformed options, a closed input, a full disk, and the game piped into itself.
- 20,000 suppers with a veto at each took 7 s and 14 MB, the same memory as 2,000.

### For the owner to decide
1. **Otto can copy your gift through a veto.** The ticket says that the villagers don't add a vetoed
   card. README.md and NOTES.md let Otto add it to keep a promise, so this isn't counted as a bug,
   but it's the very loss that the veto was asked for. With `--seed 119 --suppers 1`, type `celery`,
   `veto beans`, `beans`. The reply is "You veto beans for this round.", and then:

       Otto adds beans, as promised. Your share: -6.5.
           "Your beans smelled so good, I thought we'd want more."

   The veto is spent, and only `help` warns of this in the game. His promise wasn't even due when
   the veto was made: Magda's chili made it so. Should the veto win, and excuse his promise?
2. **A veto can make a liar of Fenna.** With `--seed 1 --suppers 2`, type `carrot`, `pass`, and she
   adds fish "as promised". Type `carrot`, `veto fish`, `pass` instead, and she "adds celery, and
   not the promised fish". She adds the fish on her next turn, but at the next supper her promise is
   still marked "Nobody believes it." NOTES.md says that this is meant, and the ticket is silent.
   Should a veto excuse her?

### What's called proved
Two slips were each made in a scratch copy, and all 128 claims were still proved. The committed
program has neither.
- The villagers go on heeding a veto for the rest of the supper. So the ticket's "it never outlasts
  its round" is proved of the veto, but only tested of the villagers. Five tests catch this slip.
- The first supper's veto is spent before the player's first line. It's proved only that a supper is
  dealt with no veto, and that each later one begins with none.

## 2027-01-09: a second look, where the first didn't go (3a91306)
**No bug found.** The two questions above are still open.

### What was tried
- Whether what the game says is true. The first review's model took its wording from the code, so
  this time a checker read only the screen, and took the worths from `cookbook`. It played 3,000
  games of seven suppers with random, best, worst and copied cards, and often aimed its vetoes and
  17,367 swaps at promised cards. It checked each preview, "wants" note and swap term, whom the
  villagers blame, who is said to have kept or broken a promise and who is disbelieved. It also
  checked `why`'s best and worst company, the credits, the remarks at supper and the tally, and that
  the pot and the player's pantry never hold more of a card than the deck does.
- The tickets' "all else is unchanged", against builds from before the veto (8dab26c) and before
  swaps (e653f72). In 1,000 drawn games each, only the prompt differed (`help` wasn't typed). In
  1,000 more, asking for a card on every turn, with refused vetoes and swaps, changed no move.
- A real terminal: Ctrl-D and Ctrl-C before and after the last supper, Ctrl-D in mid-line, arrow and
  erase keys, pasted moves, stopping and resuming, and a hangup. Also nonblocking input, a slow
  nonblocking output, input a byte at a time, a folder as the input, and an empty environment.
- Seeds. For 200 unseeded games, the printed seed replayed the game exactly. Over 20,000 seeds in a
  row, the player's first pantry fits the deck, and neighboring seeds deal no more alike than
  others.
- Near misses such as `veto fish.`, `swap beans for fish` and `offer cream for lemon` are refused.
  200,000 lines on a single turn took under a second.

### For the owner to decide
1. **The game doesn't warn that a bluff also costs you your swaps.** `help` says only "You may
   bluff, but then nobody believes you at the next supper". With `--seed 3 --suppers 1`, type
   `offer basil for tomato`, `celery`, `potato`, `swap for fish`. The reply is "Nobody will swap with
   you, after your broken promise.", though there's no next supper. That's the ticket's rule, and
   README.md gives it, so it isn't a bug. Should `help` give it too?
