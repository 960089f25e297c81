// Who has which seat as players come and go, and what they're told of each other.

test "seats, nests and codes agree however players come and go" (visits: List<(u8, Visit)>) {
  set_time_limit(120s)
  max_empty_nests = each(0..4)
  var state = State { max_empty_nests }, tx = Tx.for_test()
  var players = [state.connect(), state.connect(), state.connect()]
  var occupied = List<NestId>(), kept = List<NestId>()
  for (who, visit) in visits {
    state.pay_visit(edit tx, edit players[who % 3], visit)

    // The open nests are those that have a player, and those that emptied most recently.
    for id in occupied { kept.push_unique(id) }
    occupied = players.filter_map(player => state.players.at(player).seat?.nest)
    kept = copy kept.filter(id => not occupied.has(id)).last_items(max_empty_nests)
    expect Set.of(state.nests.keys()) == Set.of(occupied + kept)
    expect state.empty_nests.keys() == kept

    var seated = 0
    for id in state.nests.keys() {
      expect state.nests.at(id).players.is_empty() == kept.has(id)
      expect (state.nests.at(id).emptied_at is not none) == kept.has(id)
      for bird, holder in state.nests.at(id).players {
        expect state.seat_of(holder) == Seat { nest: id, bird }
        seated += 1
      }

      for bird, code in state.nests.at(id).codes {
        expect state.codes.at(code).seat == Seat { nest: id, bird }
      }
    }

    expect state.players.count((_, each) => each.seat is not none) == seated
    expect state.codes.size() == 2 * state.nests.size()
  }
}

type Whereabouts = invited | here | gone

// What a line leads a player to think. Whoever takes a seat expects a mate, until told otherwise.
fn whereabouts_in(line: Str) -> Whereabouts? {
  if line.starts_with("You are the ") or line == "Your mate is here." { return :here }
  if line.starts_with("Have your mate connect") { return :invited }
  if line.starts_with("Your mate has gone.") { :gone } else { none }
}

test "a player can always tell from their own mail whether their mate is there" (
  visits: [(u8, Visit); 40],
) {
  var state = State {}, tx = Tx.for_test()
  var players = [state.connect(), state.connect(), state.connect()]
  var beliefs = Map<Int, Whereabouts>(), ever_taken = List<Seat>()
  for (who, visit) in visits {
    state.pay_visit(edit tx, edit players[who % 3], visit)
    taken = players.filter_map(player => state.players.at(player).seat)
    for seat in taken { ever_taken.push_unique(seat) }
    for player in players {
      mail = state.take_outbox(player).text
      seat = state.players.at(player).seat else continue
      if mail.lines().filter_map(whereabouts_in).last() is some(told) { beliefs[player] = told }

      truth: Whereabouts = if taken.has(seat.mate()) {
        :here
      } else if ever_taken.has(seat.mate()) {
        :gone
      } else {
        :invited
      }

      expect beliefs.get(player) == truth

      // The code for a mate's seat is shown just as an invitation, and never once it's their own.
      is_inviting = mail.contains("You are the ") and truth is :invited
      expect mail.contains(state.code_for(seat.mate())) == is_inviting
    }
  }
}
