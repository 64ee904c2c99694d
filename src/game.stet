// A whole game. It takes the player's lines and returns what to print, and uses no ports.
part game/card_replies
part game/offer_replies
part game/suppers
part game/swap_replies
part game/veto_replies
part game/villager_turns
part proofs/one_veto_a_supper
part proofs/only_agreed_swaps
part proofs/otto_keeps_his_word
part proofs/pantries_stay_hidden
part proofs/suppers_read_alike
part proofs/veto_reply_comes_true
part proofs/veto_reply_lemmas

import random
import ./commands { Move }
import ./cookbook
import ./cooks { player }
import ./explanation
import ./narration
import ./pot { Gift }
import ./promises { Offer, Promise }
import ./recipes { Ingredient }
import ./refusals { Refusal }
import ./serving { Scores }
import ./shapley { Seat }
import ./supper {
  Supper, Table, View, everyone_gets_three_turns, is_exchanged, is_swapped, turns_taken,
}
import ./swaps { Bargain, Swap }
import ./turn_screen
import ./vetoes
import ./villagers

pub type SupperCount = Int where it >= 1, "has to be at least 1"

const welcome: Text = """
  CREDIT FOR THE STONE SOUP

  Five cooks, five hidden pantries, and a pot with a stone in it. Each of you
  adds three things. Your bowl is the difference that you really made: what you
  added to the soup, on average, over all 120 orders in which the five of you
  might have arrived. The most spoonfuls wins.

  Flavors combine and clash, and a second onion makes the first less essential.
  So bring what nobody else can, and mind the company:
    Magda admires your best gift so much that she brings it too.
    Otto hints at partnerships, and always keeps his word.
    Fenna hints at partnerships.
    Bram will go a little hungry to see you go hungrier.

  """

const unknown_line: Text = "I don't know that one. Type help for the commands.\n"
const farewell: Text = "You leave the stone for the next traveler.\n"

pub type Game {
  rng: random.Rng,
  supper_count: SupperCount,
  supper_number: SupperCount = 1,
  supper: Supper,
  scores: Scores = [0; 5],
  pub readonly is_over: Bool = false,
}
  // The game only waits on the player's turn, so the player can never move for a villager.
  claim is_waiting(@supper)
  claim otto_is_honest(@supper)

  // No supper is numbered beyond the last.
  claim @supper_number <= @supper_count

spec fn is_waiting(supper: Supper) -> Bool {
  supper.table.next_cook() is none or supper.table.next_cook() == player
}

pub fn Game.new(seed: Int, supper_count: SupperCount) -> Game {
  claim result.scores == [0; 5] and result.supper.table.pot.is_empty()

  var rng = random.new(seed)
  first_supper = Supper.deal(edit rng, player)
  Game { rng, supper_count, supper: first_supper }
}

// What to print before the first line is read.
pub fn Game.begin(self) -> Text { "{welcome}{@supper_opening()}{@prompt()}" }

pub fn Game.respond(edit self, line: Str) -> Text {
  require not @is_over

  // On the player's turn, the card that they ask for goes in next. No other line costs the turn,
  // and only a swap changes their pantry.
  spec seen = (old @supper).view(player)
  claim if not (old self).is_served() {
    if card_asked_for(line, seen) is some(card) and seen.choices().has(card) {
      is_start_of(seen.pot_with(card), @supper.table.pot)
    } else {
      @supper.table.pot == seen.table.pot
        and (commands.parse(line) is some(:move(:swap(_)))
          or @supper.view(player).pantry == seen.pantry)
    }
  }

  // Each cook's score gains their own share when a soup is served, and never changes otherwise.
  spec was_served = (old self).is_served()
  claim every cook in 0..5 {
    @scores[cook] - (old @scores)[cook]
      == if @is_served() and not was_served { pot.share(@supper.table.pot, cook) } else { 0 }
  }

  // A soup that's been served stays as it is, until the next supper begins.
  claim if @supper_number == old @supper_number {
    not was_served or @supper == old @supper
  } else {
    was_served and not @is_served() and @supper_number == old @supper_number + 1
  }

  // Only an empty line goes on from a soup that's been served. That ends the game after its last
  // supper, and nothing else does but `quit`.
  spec goes_on = was_served and commands.parse(line) == :go_on
  spec was_last = old @supper_number == old @supper_count
  claim @supper_count == old @supper_count
  claim (@supper_number != old @supper_number) == (goes_on and not was_last)
  claim @is_over == (commands.parse(line) == :quit or (goes_on and was_last))

  // Whichever line ends the game, it gets the final tally just if the last supper has been served.
  claim if @is_over {
    result == if was_served and was_last { "\n{serving.final_tally(@scores)}" } else { farewell }
  }

  // Every line that doesn't end the game is answered with the prompt at the end.
  claim @is_over or ends_with_prompt(result, @prompt())

  // A line that's refused changes nothing.
  spec bargain = (old @supper).bargain
  claim @is_over or goes_on or is_allowed_move(line, seen, bargain) or identical(self, old self)

  // `why` explains the share of the cook who's named, in this pot.
  claim if commands.parse(line) is some(:why(cook)) {
    result == explanation.why(@supper.table.pot, cook) + @prompt()
  }

  // A card is only added because the player asked for it, or because the villager whose turn it is
  // chose it from their own view.
  claim before Supper.add(supper, card) {
    supper.table.next_cook() is some(cook)
      and if cook == player {
        card_asked_for(line, supper.view(player)) == card
      } else {
        card == villagers.choose_card(before_speaking(supper.view(cook)))
      }
  }

  // The same goes for a promise.
  claim before Supper.promise(supper, offer) {
    supper.table.next_cook() is some(cook)
      and if cook == player {
        commands.parse(line) == :move(:offer(offer))
      } else {
        villagers.choose_offer(supper.view(cook), villagers.choose_card(supper.view(cook))) == offer
      }
  }

  command = commands.parse(line) else return unknown_line + @prompt()
  reply = match command {
    :move(move) => @make_move(move) catch refusal { "{refusals.message(refusal)}\n" }
    :go_on => if @is_served() { @next_supper() } else { "" }
    :why(cook) => explanation.why(@supper.table.pot, cook)
    :look => if @is_served() { @serving_page() } else { @turn_page() }
    :cookbook => "{cookbook.page()}\n"
    :help => commands.help
    :quit => @leave(farewell)
  }

  reply + @prompt()
}

// Returns the reply to a move, or fails with a Refusal.
fn Game.make_move(edit self, move: Move) -> Text {
  if @is_served() { fail Refusal.already_served }
  match move {
    :add(card) => @add(card)
    :add_numbered(number) => @add_numbered(number)
    :offer(offer) => @offer(offer)
    :ask_for(card) => @ask_for(card)
    :swap(swap) => @swap(swap)
    :veto(card) => @veto(card)
    :unclear_offer => fail Refusal.unclear_offer
    :unclear_swap => fail Refusal.unclear_swap
    :unclear_veto => fail Refusal.unclear_veto
  }
}

// Ends the game, and returns the final tally if every supper has been played, or else `if_early`.
pub fn Game.leave(edit self, if_early: Str = "") -> Text {
  require not @is_over

  @is_over = true
  is_finished = @supper_number == @supper_count and @is_served()
  if is_finished { "\n{serving.final_tally(@scores)}" } else { if_early }
}

// The card that a line names or gives the number of.
spec fn card_asked_for(line: Str, view: View) -> Ingredient? {
  match commands.parse(line) {
    some(:move(:add(card))) => card
    some(:move(:add_numbered(number))) => view.choices().get(number - 1)
    else => none
  }
}

// Whether a line is a move that the player can make now: a card, a promise, a veto or a part of a
// swap. This and the next are opaque because they'd only slow down the proofs that compare two
// games.
spec fn is_allowed_move(line: Str, view: View, bargain: Bargain) -> Bool {
  opaque

  if view.table.next_cook() is none { return false }
  match commands.parse(line) {
    some(:move(:offer(offer))) => promises.refusal(view.table, view.cook, offer) is none
    some(:move(:ask_for(_))) => bargain == :unasked and promises.is_believed(view.table, view.cook)
    some(:move(:swap(swap))) => swaps.is_standing(view, bargain, swap)
    some(:move(:veto(_))) => view.table.veto is none
    else => card_asked_for(line, view) is some(card) and view.choices().has(card)
  }
}

spec fn ends_with_prompt(reply: Str, prompt: Str) -> Bool {
  opaque

  reply.ends_with(prompt)
}

spec fn is_start_of(earlier: [Gift], later: [Gift]) -> Bool {
  earlier.size <= later.size and later[..earlier.size] == earlier
}

// A view as it was when this turn began, without any promise that's been made since.
spec fn before_speaking(view: View) -> View {
  earlier = view.table.promises.filter(promise => promise.made_at < view.table.pot.size)
  View { ..view, table: Table { ..view.table, promises: earlier } }
}

// Whether nobody has made a promise on this turn yet.
spec fn is_quiet(table: Table) -> Bool {
  every promise in table.promises { promise.made_at < table.pot.size }
}

proof fn nothing_to_leave_out(view: View) {
  require is_quiet(view.table)
  claim before_speaking(view) == view
}

fn Game.is_served(self) -> Bool {
  claim result == (@supper.table.pot.size == 15)

  @supper.table.next_cook() is none
}

fn Game.prompt(self) -> Text {
  if @is_over { return "" }
  if not @is_served() {
    return "\nWhat will you add? (a name or a number; swap, veto, offer, why, cookbook, help)\n"
  }

  next = if @supper_number < @supper_count { "the next supper" } else { "the final tally" }
  "\nPress Enter for {next}, or ask why, as in \"why magda\".\n"
}
