# Credit for the Stone Soup

A card game for the terminal, which reads and prints whole lines. You and four computer cooks add
to a pot that began with a stone. The soup is divided by Shapley value: what each cook adds to it,
on average, over all 120 orders in which the five might have joined.

    stet build                      # builds tmp/main
    tmp/main                        # a game of five suppers
    tmp/main --seed 5 --suppers 1   # a short game, with the same cards each time

## Playing
At each supper, everyone is dealt a hidden pantry and adds three things, one at a time. Flavors
combine (tomato and basil) and clash (cream and lemon), and a second onion makes the first less
essential. Before you choose, you see what each card would do to the soup and to your share. After
each supper, a table shows who gets the credit for every flavor. The most spoonfuls in all wins.

Magda copies your best gift if she holds it, and Bram will give up some of his own share to cut
yours. Otto and Fenna hint at partnerships, but only Otto always keeps his word.

A swap doesn't use up your turn. A villager with a turn left will take any card of yours that would
earn them more in the present pot than theirs. But Otto keeps back a card that he's promised, Bram
won't leave you with a better card than you had, and nobody swaps with you at a supper where you've
broken a promise, or at the next.

You have one veto a supper, and it doesn't use up your turn. Until your next turn begins or the soup
is served, the villagers choose from their other cards and water. You may still add the card
yourself, and Otto will if he'd otherwise break a promise. The reply to your veto warns you of that.
A veto makes no difference to who would swap what.

| Type | To |
|-|-|
| `potato` or `1` | add that card |
| `pass` | add water, which changes nothing |
| `offer basil for tomato` | promise basil on your next turn if anyone adds tomato. You may bluff |
| `offer` | see how to make an offer |
| `swap for basil` | ask who would swap basil for a card of yours. You may ask once a turn |
| `swap beans with otto` | take one of those terms, which stand until you swap or add a card |
| `veto fish` | keep the villagers from adding fish for this round. You may name any card but water |
| `why`, `why otto` | see how a share is worked out |
| `look`, `cookbook`, `help` | see the table again, the flavors, or the commands |
| an empty line | go on after a supper |
| `quit`, `q` | leave, with the final tally if you've played every supper. Ctrl-C just stops the game |

## What's proved
For every pot:
- A cook's share is exactly their average contribution over all 120 orders.
- The shares add up to the soup's full value.
- Cooks who added the same ingredients get the same share.
- A cook whose ingredients never change any group's soup gets nothing. Water is one such case.
- The order of adding ingredients never alters a share.
- A cook's credits for the flavors add up to their share, and the credits for a flavor add up to its
  worth. Nobody has credit for a flavor that's worth nothing in the soup.
- What a cook adds by arriving first, second, third, fourth or last averages to their share.
- Working out a share always finishes, and never crashes.

These take what a soup is worth as given.

For every line that's typed in a game:
- A cook can add water or a card that they hold, and nothing else. Adding one moves just that card
  from their pantry to the pot.
- A computer cook chooses each card and promise from their own view, which doesn't depend on what's
  in the other pantries. They make the promise that they chose, and always have a legal move.
- No reply depends on the other pantries, except through what those cooks have added and promised,
  and which of them would swap the card that you've asked for. Two games that look alike to you
  before and after a line give the same reply. A veto's reply depends only on what you could see
  before it.
- You can ask for a card just when it's your turn, you haven't asked on it yet and the villagers
  believe you. Asking moves no card, and changes no promise or score.
- A villager is willing just when they can spare that card and would take one of yours for it, by
  the rules above. Their own pantry decides what they can spare, and the pot what they'd take.
- A swap goes through just when it's one of the standing terms, and those last until you swap or add
  a card. It moves just the two cards agreed, and leaves the pot, the promises and the scores alone.
- Each supper is dealt with no veto. Your first goes through, and you can't change it or make a
  second. Vetoing moves no card, and leaves the pot, the promises, the terms and the scores alone.
- A veto holds until your next turn begins or the soup is served. Until then no villager adds that
  card, except Otto when his promise of it is due. That they're free to add it again afterwards is
  only tested.
- A villager adds a vetoed card in its round just when the veto's reply said that he would, whatever
  you offer, swap or add after it.
- A veto makes no difference to who is willing to swap.
- On your turn, a card of yours goes in next if you name it, or give its place among your choices.
  No other line costs the turn, and no card or promise is played for you unless you ask for it.
- When a soup is served, each cook's score gains their own share. Scores start at 0, and nothing
  else changes them.
- `why` answers for the cook whom you name, and for the pot as it is now.
- A cook breaks a promise, and is listed as a liar, just when the card that they asked for goes in
  and they end their next turn without having added theirs. Otherwise the promise is kept when they
  add their card. Until then it's open, as long as they have a turn left.
- Otto never breaks a promise, whatever you swap with him or veto.
- Turns go round the table, and the soup is served just when every cook has had three.
- Only an empty line goes on from a served soup. The game ends when you go on from its last supper
  or quit, and at no other line.
- The line that ends the game gets the final tally if the last supper has been served, and only a
  goodbye if it hasn't.
- Every other line's reply ends with the prompt. Such a line changes nothing, unless it adds a card
  that you can add, makes a promise that's allowed, asks for a card when you may, takes a standing
  term, makes the supper's first veto or goes on from a served soup.
- Each later supper is led by the next seat, and remembers the liars of the one before.
- However long the game is, each supper's heading has its own number and the game's length. The same
  position and scores are told in the same words at supper 6,000 as at supper 2. Only the heading
  differs, and the way that the last supper leads to the tally.

These proofs don't cover how a line is read as a command, or what the prompt, the tally and the
other screens say, apart from a veto's warning. Those are only tested. So is main.stet, which passes
the lines and replies on, ends the game when the input ends, and prints the seed once you've left.
The proofs rule out a crash in a computer cook's move, but not in the rest of a reply.

## What's only tested
- That a soup is worth what the printed cookbook says, and that the deal is fair.
- Reading commands and options, and what's printed. Tests read the screens of generated games and
  pots as a player would. They check that the pantry is yours, that a number adds the card beside
  it, that `why` explains the cook who's named, and that the table of credits, the bowls and the
  final tally add up to each cook's shares. They also check the previews, what's told of each turn,
  the remarks at supper and who's named as the winner.
- That a broken offer is shown an example, and that a change to your share is shown as zero only
  when it is zero.
- What an answer to `swap for` says, that `look` repeats it, and the wording of each refusal. On
  drawn games, every answer and every swap is compared with a slow model of the rules.
- The rest of what a veto and its refusals say, and that `look` and the turns don't mention it. On
  drawn games, every veto on every turn is tried. It has to warn of just the promise of Otto's that
  `look` shows. The villagers have to choose as if they didn't hold the card for that round, and as
  usual after it.
- That you see the tally once if you've played every supper, and otherwise never, whether you leave
  by an empty line, `quit` or ending the input. Ctrl-C prints none.
- That the screens of a long game have all their parts and no others, with scores of any size.
- Which promises are allowed, and that the villagers disbelieve those who are listed as liars.
- That a broken promise costs you belief and swaps for just as long as `help` says.
- Which card and promise a computer cook prefers. Real games check that Otto and Fenna hint, that
  Fenna sometimes breaks her word, and that Magda copies.
- That no line crashes the game. Some indexes and sums, such as the scores, are checked at run time.

The shares are also compared with a slow model that walks through the 120 orders.

## The code
In src/, recipes.stet values a soup, shapley.stet and pot.stet divide it, supper.stet,
promises.stet, swaps.stet and vetoes.stet hold the rules of play, and villagers.stet has the computer
cooks. game.stet turns each line into a reply, and only main.stet reads or prints. secrecy.stet
proves that the replies hide the other pantries, numbering.stet that late suppers are told as early
ones are, bargaining.stet that only agreed cards are swapped, vetoing.stet that there's one veto a
supper, for one round, warning.stet that its reply comes true, and honesty.stet that Otto keeps his
word.

`stet prove --list-claims` says that no trial run met most of the lemmas in pot.stet. That's only
because a trial is cut short before it has worked out one share. Each lemma there that has a
condition is used to prove a plain case that meets it, so none is empty.
