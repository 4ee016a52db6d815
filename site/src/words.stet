// What the page says about a round.
import ./hint { Hint }
import ./market { Market }
import ./round { Round }

// What the ticket that's called on this beat is known by. The first is "No. 1".
pub fn ticket_number(market: Market, beat: Int) -> Text { "No. {beat - market.opening + 1}" }

// The same of the ticket that the fish in hand would reach from this height.
fn number_reached(round: Round, height: Int) -> Text {
  ticket_number(round.market, round.throws.size + height)
}

// The wrapper's word on the latest beat.
pub fn shout(round: Round) -> Text? {
  match round.outcome(round.beat) {
    :sale(_) if round.current_streak() >= 3 => "{round.current_streak()} in a row!"
    :sale(_) => "Sold!"
    :wrong_fish(_) => "Wrong fish!"
    :unwanted(_) => "Whose is it?"
    :drop => "Dropped!"
    :empty_handed => "No fish!"
    :quiet => none
  }
}

// A sentence that explains the latest beat, or nothing if nothing happened on it.
pub fn report(round: Round) -> Text {
  market = round.market
  customer = ticket_number(market, round.beat)
  wanted = market.ticket_on(round.beat)?.label else "fish"
  match round.outcome(round.beat) {
    :sale(_) => "Sold a {wanted} to {customer}."
    :wrong_fish(fish) => "{customer} wanted a {wanted}, not a {market.ice[fish].label}."
    :unwanted(fish) => "Nobody was there for that {market.ice[fish].label}."
    :drop => "{round.arrivals(round.beat).size} fish came down at once."
    :empty_handed => "Nothing came down for {customer}."
    :quiet => ""
  }
}

// What to do with the fish in hand. It doesn't say which of several tickets is the right one.
pub fn advice(round: Round) -> Text {
  claim result.starts_with("Hold")
    == (round.fitting_heights() is [only] and only > round.market.heights[0])

  // Advice to hold gives a ticket's kind and number, and that ticket is good for the fish in hand.
  claim if result.starts_with("Hold") {
    any ticket, wanted in round.market.tickets {
      result.starts_with("Hold until {wanted.label} No. {ticket + 1} ") and round.can_serve(ticket)
    }
  }

  kind = round.in_hand() else return ""
  match round.fitting_heights() {
    [] => "No free {kind.label} ticket is in reach, so avoid a clash."
    [height] if height == round.market.heights[0] => "A quick tap is enough for this {kind.label}."
    [height] => "Hold until {kind.label} {number_reached(round, height)} lights up, then let go."
    else => "This {kind.label} has a choice of tickets. See what's next."
  }
}

pub fn hint(round: Round, answer: Hint) -> Text {
  match answer {
    :throw(height) => {
      kind = round.market.ice[round.throws.size]
      "Throw this {kind.label} to {number_reached(round, height)}."
    }
    :lost_by(fish) => loss(round, fish)
  }
}

pub fn loss(round: Round, fish: Int) -> Text {
  "Throw {fish + 1}, the {round.market.ice[fish].label}, lost the market."
}
