# Credit for the Stone Soup

This is a card game for the terminal, about who deserves the credit for something that was made
together. You and four computer cooks, the villagers, add ingredients to a pot that began with a
stone. The soup is then divided by Shapley value: each cook gets what they add to it, on average,
over all 120 orders in which the five might have joined. Every supper explains the shares, so
playing is a way to get a feel for that idea.

## A short game
`stet build` builds the game as tmp/main. Run by itself, that plays five suppers with a fresh
shuffle. This command plays just one, and deals the same cards every time:

    tmp/main --seed 5 --suppers 1

After a welcome, it shows what each of your cards would do to the soup and to your share. Here you
type `potato`, on the line that's marked with `>`, and the villagers take their turns.

    ===== Supper 1 of 1 =====

    There's nothing in the pot but the stone.

    Your pantry, on turn 1 of 3:
                   soup  share
      1  potato      +4   +4.0  wants fish+cream or leek
      2  tomato      +4   +4.0  wants basil
      3  beans x2    +4   +4.0  wants bacon or chili
      4  chili       +3   +3.0  wants beans
      5  bacon       +7   +7.0  wants beans
      6  water        0    0.0  changes nothing

    What will you add? (a name or a number; swap, veto, offer, why, cookbook, help)
    > potato

    You add potato. Your share: +4.0.
    Magda adds potato. Your share: -1.0.
        "Oh, potato! What a clever idea. I was just about to have it."
    Otto adds leek. That makes pottage (+6). Your share: +1.0.
        "If anyone has tomato, I could find basil to go with it."
    Fenna adds tomato.
        "If anyone has lemon, I could find fish to go with it."
    Bram adds fish.

It then shows the pot and your pantry again. Type `tomato`, and then `beans`, and the soup is
served. A table shows who gets the credit for each flavor, and below it are the shares:

    Magda also added potato, which cost you 3. Magda and Fenna also added
    tomato, which cost you 5 2/3.

    The bowls, which add up to exactly 84:
             score  tonight
      You     13.3  13 1/3   #############
      Magda   13.7  13 2/3   #############
      Otto    25.0  25       #########################
      Fenna   12.2  12 1/6   ############
      Bram    19.8  19 5/6   ###################

Press Enter, and the final tally says that Otto has won.

## How to play
At each supper, everyone is dealt a hidden pantry and adds three things, one at a time. Some flavors
combine (tomato and basil), some clash (cream and lemon), and a second onion makes the first less
essential. The cook with the most spoonfuls after the last supper wins.

Magda likes to copy your best gift, and Bram will give up some of his own share to cut yours. Otto
and Fenna hint at partnerships, but only Otto always keeps his word.

| Type | To |
|-|-|
| `potato` or `1` | add that card |
| `pass` | add water, which changes nothing |
| `offer basil for tomato` | promise basil on your next turn if anyone adds tomato |
| `offer` | see how to make an offer |
| `swap for basil` | ask who would swap basil for a card of yours. You may ask once a turn |
| `swap beans with otto` | take one of those terms, which stand until you swap or add a card |
| `veto fish` | keep the villagers from adding fish for this round. You may name any card but water |
| `why`, `why otto` | see how a share is worked out |
| `look`, `cookbook`, `help` | see the table again, the flavors, or the commands |
| an empty line | go on after a supper |
| `quit`, `q` | leave, with the final tally if you've played every supper. Ctrl-C just stops the game |

Only adding a card or water uses up your turn. Before that, you may offer, swap and veto.

- **An offer** may be a bluff. But if you break a promise, nobody believes you or swaps with you for
  the rest of that supper, or at the next.
- **A swap** has to suit the villager. One with a turn left will take any card of yours that would
  earn them more in the present pot than theirs. But Otto keeps back a card that he's promised, and
  Bram won't leave you with a better card than you had.
- **A veto** is allowed once a supper. Until your next turn begins or the soup is served, the
  villagers choose from their other cards and water. You may still add the card yourself, and Otto
  will if he'd otherwise break a promise. The reply to your veto warns you of that.

## What's proved
`stet prove` shows that these hold for every pot, and for every line that's typed in a game.

**Shares.** These proofs take what a soup is worth as given.
- A share is exactly the cook's average contribution over all 120 orders, and so is the average of
  what they add in the five places in the line. Working it out always finishes, and never crashes.
- The shares add up to the soup's full value, and the order of the ingredients never alters them.
- Cooks who added the same things get the same share. One who never changes any group's soup gets
  nothing, as with water, and one who never makes any group's soup worse never owes the pot.
- The credits add up to each cook's share and to each flavor's worth. A flavor that's worth nothing
  in the soup earns none. `why` answers for the cook whom you name, and for the pot as it is now.

**Turns and suppers.**
- A cook can add only water or a card that they hold, which moves from their pantry to the pot. The
  card that you name or number goes in next. No other line costs your turn, and no card or promise
  is played for you unless you ask.
- Turns go round the table, and the soup is served just when every cook has had three. Each score
  then gains that cook's share. Scores start at 0, and nothing else changes them.
- Only an empty line goes on from a served soup. The next supper is led by the next seat, and
  remembers the liars of the one before. However late it comes, its heading has the right numbers,
  and the same position and scores are told in the same words, apart from the way that the last
  leads to the tally.
- The game ends just when you quit or go on from its last supper. You then get the tally if that
  supper has been served, and otherwise a goodbye. Every other reply ends with the prompt, and its
  line changes nothing unless it's an allowed move or goes on to the next supper.

**Hidden pantries.**
- A villager always has a legal move, and plays the card and promise that they chose without seeing
  another pantry.
- No reply depends on the other pantries, except through what those cooks have added and promised,
  and which of them would swap the card that you've asked for. A veto's reply depends only on what
  you could see before it.

**Promises.**
- A cook is listed as a liar just when the card that they asked for goes in, and they end their next
  turn without having added theirs. Otherwise the promise is kept when they add their card, and
  until then it's open while they have a turn left.
- Otto never breaks a promise, whatever you swap with him or veto.

**Swaps and vetoes.**
- You can ask for a card just when it's your turn, you haven't asked on it yet and the villagers
  believe you. Who is willing follows the rules above, and a veto makes no difference to that.
- A swap goes through just when it's one of the standing terms, which last until you swap or add a
  card. It moves just the two cards agreed, while asking and vetoing move none. None of the three
  changes the pot, the promises or the scores, and a veto leaves the terms standing.
- Each supper is dealt with no veto. Your first goes through, and you can't change it or make a
  second. It holds until your next turn begins or the soup is served.
- In that round, a villager adds the card just when the veto's reply said that he would, whatever
  you offer, swap or add after it. That's only ever Otto, when his promise of it is due.

## What's only tested
`stet test --scripts` checks the rest, mostly by reading the screens of generated games as a player
would. It also compares the shares and the swaps with slow models of their rules.

- **The cards.** A soup is worth what the printed cookbook says, and the deal is fair.
- **Input and output.** No proof covers how lines and options are read, or main.stet, which passes
  the lines and replies on, ends the game when the input ends and prints the seed. Tests check that
  you see the tally once if you've played every supper and otherwise never, however you leave, and
  that Ctrl-C prints none.
- **What's printed.** Apart from a veto's warning, no proof covers what the prompt, the refusals,
  the answer to `swap for`, the tally or any other screen says. Tests check that the pantry is
  yours, that a number adds the card beside it, that the previews, turns, remarks and winners are
  right, that `why`, the credits, the bowls and the tally add up, and that only a zero change is
  shown as zero. They also check that a long game's screens have all their parts, with scores of any
  size.
- **Promises.** Tests check which are allowed, that the villagers disbelieve those who are listed as
  liars, and that a broken promise costs you belief and swaps for just as long as `help` says.
- **Vetoes.** Tests check that the villagers choose as if they didn't hold the card, and are free to
  add it again after its round. They check that the warning is for just the promise that `look`
  shows, and that `look` and the turns don't mention the veto.
- **The villagers' tastes.** No proof says which card or promise a villager prefers. Real games
  check that Otto and Fenna hint, that Fenna sometimes breaks her word, and that Magda copies.
- **Crashes.** The proofs rule out a crash in a villager's move, but not in the rest of a reply.
  Some indexes and sums, such as the scores, are checked at run time.

## The code
| In src/ | What it does |
|-|-|
| main.stet | reads and prints, which no other file does |
| game.stet | turns each line into a reply, in `Game.respond` |
| game/ | answers each kind of move, plays the villagers' turns and goes from supper to supper |
| commands.stet, refusals.stet | read a line as a command, and word each reason for refusing a move |
| supper.stet, promises.stet, swaps.stet, vetoes.stet | hold the rules of play |
| cooks.stet, villagers.stet | say who sits at the table, and how the villagers choose |
| recipes.stet, shapley.stet, pot.stet | value a soup and divide it |
| turn_screen.stet, narration.stet, explanation.stet, serving.stet, cookbook.stet, words.stet | write the screens |
| proofs/ | holds the longer proofs, and none of it runs |

A function's own claims stand at its top, and a file's tests are in the .tests file beside it. The
tests in game/ share the helpers in game.tests. reading.tests and sample_pots.tests have helpers for
any test, and test/run.sh plays long games on the built program. Spec functions and slow models,
such as swap_model.tests, restate a rule on purpose, so don't merge them with the code that they
check. The proofs/found folder at the project's top holds the prover's saved searches.

`stet prove --list-claims` says that no trial run met most of the lemmas in pot.stet. That's only
because a trial is cut short before it has worked out one share. Each lemma there that has a
condition is used to prove a plain case that meets it, so none is empty.
