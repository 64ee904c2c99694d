// A whole game. It takes the player's lines and returns what to print, and uses no ports.
part game/card_replies
part game/offer_replies
part game/suppers
part game/swap_replies
part game/veto_replies
part game/villager_turns
part proofs/one_veto_a_supper
part proofs/only_agreed_swaps
part proofs/otto_keeps_his_word
part proofs/pantries_stay_hidden
part proofs/rules_of_a_line
part proofs/suppers_read_alike
part proofs/veto_reply_comes_true
part proofs/veto_reply_lemmas

import random
import ./commands { Move }
import ./cookbook
import ./cooks { player }
import ./explanation
import ./narration
import ./pot { Gift }
import ./promises { Offer, Promise }
import ./recipes { Ingredient }
import ./refusals { Refusal }
import ./serving { Scores }
import ./shapley { Seat }
import ./supper {
  Supper, Table, View, everyone_gets_three_turns, is_exchanged, is_swapped, turns_taken,
}
import ./swaps { Bargain, Swap }
import ./turn_screen
import ./vetoes
import ./villagers

pub type SupperCount = Int where it >= 1, "has to be at least 1"

const welcome: Text = """
  CREDIT FOR THE STONE SOUP

  Five cooks, five hidden pantries, and a pot with a stone in it. Each of you
  adds three things. Your bowl is the difference that you really made: what you
  added to the soup, on average, over all 120 orders in which the five of you
  might have arrived. The most spoonfuls wins.

  Flavors combine and clash, and a second onion makes the first less essential.
  So bring what nobody else can, and mind the company:
    Magda admires your best gift so much that she brings it too.
    Otto hints at partnerships, and always keeps his word.
    Fenna hints at partnerships.
    Bram will go a little hungry to see you go hungrier.

  """

const unknown_line: Text = "I don't know that one. Type help for the commands.\n"
const farewell: Text = "You leave the stone for the next traveler.\n"

pub type Game {
  rng: random.Rng,
  supper_count: SupperCount,
  supper_number: SupperCount = 1,
  supper: Supper,
  scores: Scores = [0; 5],
  pub readonly is_over: Bool = false,
}
  // The game only waits on the player's turn, so the player can never move for a villager.
  claim is_waiting(@supper)
  claim otto_is_honest(@supper)

  // No supper is numbered beyond the last.
  claim @supper_number <= @supper_count

pub fn Game.new(seed: Int, supper_count: SupperCount) -> Game {
  claim result.scores == [0; 5] and result.supper.table.pot.is_empty()

  var rng = random.new(seed)
  first_supper = Supper.deal(edit rng, player)
  Game { rng, supper_count, supper: first_supper }
}

// What to print before the first line is read.
pub fn Game.begin(self) -> Text { "{welcome}{@supper_opening()}{@prompt()}" }

pub fn Game.respond(edit self, line: Str) -> Text {
  require not @is_over

  // proofs/rules_of_a_line.stet spells these out.
  claim plays_just_what_is_asked(old self, self, line)
  claim scores_gain_their_shares(old self, self)
  claim suppers_go_in_order(old self, self, line)
  claim refusals_change_nothing(old self, self, line)
  claim if @is_over { result == last_words(old self) } else { ends_with_prompt(result, @prompt()) }
  claim before Supper.add(supper, card) { is_chosen_card(supper, card, line) }
  claim before Supper.promise(supper, offer) { is_chosen_offer(supper, offer, line) }
  claim if commands.parse(line) is some(:why(cook)) {
    result == explanation.why(@supper.table.pot, cook) + @prompt()
  }

  command = commands.parse(line) else return unknown_line + @prompt()
  reply = match command {
    :move(move) => @make_move(move) catch refusal { refusals.message(refusal) }
    :go_on => if @is_served() { @next_supper() } else { "" }
    :why(cook) => explanation.why(@supper.table.pot, cook)
    :look => if @is_served() { @serving_page() } else { @turn_page() }
    :cookbook => "{cookbook.page()}\n"
    :help => commands.help
    :quit => @leave(farewell)
  }

  reply + @prompt()
}

// Returns the reply to a move, or fails with a Refusal.
fn Game.make_move(edit self, move: Move) -> Text {
  if @is_served() { fail Refusal.already_served }
  match move {
    :add(card) => @add(card)
    :add_numbered(number) => @add_numbered(number)
    :offer(offer) => @offer(offer)
    :ask_for(card) => @ask_for(card)
    :swap(swap) => @swap(swap)
    :veto(card) => @veto(card)
    :unclear_offer => fail Refusal.unclear_offer
    :unclear_swap => fail Refusal.unclear_swap
    :unclear_veto => fail Refusal.unclear_veto
  }
}

// Ends the game, and returns the final tally if every supper has been played, or else `if_early`.
pub fn Game.leave(edit self, if_early: Str = "") -> Text {
  require not @is_over

  @is_over = true
  is_finished = @supper_number == @supper_count and @is_served()
  if is_finished { "\n{serving.final_tally(@scores)}" } else { if_early }
}

fn Game.is_served(self) -> Bool {
  claim result == (@supper.table.pot.size == 15)

  @supper.table.next_cook() is none
}

fn Game.prompt(self) -> Text {
  if @is_over { return "" }
  if not @is_served() {
    return "\nWhat will you add? (a name or a number; swap, veto, offer, why, cookbook, help)\n"
  }

  next = if @supper_number < @supper_count { "the next supper" } else { "the final tally" }
  "\nPress Enter for {next}, or ask why, as in \"why magda\".\n"
}
