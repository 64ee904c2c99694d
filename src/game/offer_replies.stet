// Answers a line that makes a promise.
part of game

fn Game.offer(edit self, offer: Offer) -> Text {
  require not @is_served()

  @supper.promise(offer)
  proof promising_stays_honest(old @supper, @supper, Promise {
    cook: player,
    offer,
    made_at: @supper.table.pot.size,
  })

  is_believed = promises.is_believed(@supper.table, player)
  reaction = if is_believed { "Ears prick up." } else { "After last time, nobody believes you." }
  "You promise {offer.gives.name} if anyone adds {offer.wants.name}. {reaction}\n"
}
