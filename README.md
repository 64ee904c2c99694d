# Credit for the Stone Soup

A card game for the terminal, which reads and prints whole lines. You and four computer cooks add
to a pot that began with a stone. The soup is divided by Shapley value: what each cook adds to it,
on average, over all 120 orders in which the five might have joined.

    stet build                      # builds tmp/main
    tmp/main                        # a game of five suppers
    tmp/main --seed 5 --suppers 1   # a short game, with the same cards each time

## Playing
At each supper, everyone is dealt a hidden pantry and adds three things, one at a time. Flavors
combine (tomato and basil) and clash (cream and lemon), and a second onion makes the first less
essential. Before you choose, you see what each card would do to the soup and to your share. After
each supper, a table shows who gets the credit for every flavor. The most spoonfuls in all wins.

Magda copies your best gift, and Bram spoils it if he can. Otto and Fenna hint at partnerships, but
only Otto always keeps his word.

| Type | To |
|-|-|
| `potato` or `1` | add that card |
| `pass` | add water, which changes nothing |
| `offer basil for tomato` | promise basil on your next turn if anyone adds tomato. You may bluff |
| `why`, `why otto` | see how a share is worked out |
| `look`, `cookbook`, `help` | see the table again, the flavors, or the commands |
| an empty line | go on after a supper |
| `quit` | leave |

## What's proved
For every pot:
- A cook's share is exactly their average contribution over all 120 orders.
- The shares add up to the soup's full value.
- Cooks who added the same ingredients get the same share.
- A cook whose ingredients never change any group's soup gets nothing.
- The order of adding ingredients never alters a share.

For every turn:
- A cook can add water or a card that they hold, and nothing else. Adding one moves just that card
  from their pantry to the pot.
- The view of a supper that a cook is given doesn't depend on what's in the other pantries. The
  computer cooks choose from that view alone, and the player's screen is drawn from it.

## What's only tested
What each ingredient and blend is worth, the deal, the order of turns, the running scores, the
rules for promises, how the computer cooks choose, and everything that's printed. That includes the
explanation: generated pots check that its credits add up to the shares. The shares are also
compared with a slow model that walks through the 120 orders.

## The code
In src/, recipes.stet values a soup, shapley.stet and pot.stet divide it, supper.stet and
promises.stet hold the rules of play, and villagers.stet has the computer cooks. game.stet turns
each line into a reply, and only main.stet reads or prints.
