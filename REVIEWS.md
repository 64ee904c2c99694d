# Reviews

## 2027-01-09: the whole game, with the veto (62b84ec)
**No bug found.**

### What was tried
- A separate model of the game, which averages over the 120 orders and was given only the deals. It
  follows NOTES.md, and the code for the wording and the villagers' tastes. It played 2,000 drawn
  games (19,776 suppers) that mixed vetoes, swaps, offers, bluffs, refusals, `look` and `why`, in
  mixed case and spacing. They included tied winners, negative shares and cooks with the same gifts.
  From the first supper on, the built program matched it word for word, within 80 columns.
- The 7 cases of ticket.jsonl and the 15 of turns.jsonl match exactly. The 15 of examples.jsonl
  differ only by the prompt that the ticket changed.
- Odd lines: tabs, CRLF, a byte order mark, NUL, bad UTF-8, commands used as cards' names, extreme
  numbers, no last newline, and lines of up to 200 MB. None crashed it or took a second.
- Extreme and malformed options, a closed input, a full disk, and the game piped into itself.
- 20,000 suppers with a veto at each took 7 s and 14 MB, the same memory as 2,000.

### For the owner to decide
1. **Otto can copy your gift through a veto.** The ticket says that the villagers don't add a vetoed
   card. README.md and NOTES.md let Otto add it to keep a promise, so this isn't counted as a bug,
   but it's the very loss that the veto was asked for. With `--seed 119 --suppers 1`, type `celery`,
   `veto beans`, `beans`. The reply is "You veto beans for this round.", and then:

       Otto adds beans, as promised. Your share: -6.5.
           "Your beans smelled so good, I thought we'd want more."

   The veto is spent, and only `help` warns of this in the game. His promise wasn't even due when
   the veto was made: Magda's chili made it so. Should the veto win, and excuse his promise?
2. **A veto can make a liar of Fenna.** With `--seed 1 --suppers 2`, type `carrot`, `pass`, and she
   adds fish "as promised". Type `carrot`, `veto fish`, `pass` instead, and she "adds celery, and
   not the promised fish". She adds the fish on her next turn, but at the next supper her promise is
   still marked "Nobody believes it." NOTES.md says that this is meant, and the ticket is silent.
   Should a veto excuse her?

### What's called proved
Two slips were each made in a scratch copy, and all 128 claims were still proved. The committed
program has neither.
- The villagers go on heeding a veto for the rest of the supper. So the ticket's "it never outlasts
  its round" is proved of the veto, but only tested of the villagers. Five tests catch this slip.
- The first supper's veto is spent before the player's first line. It's proved only that a supper is
  dealt with no veto, and that each later one begins with none.
