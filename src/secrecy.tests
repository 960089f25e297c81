// secrecy.stet's proofs stop at the words for a season. These tests go on to a player's mail.
import shared_state { Tx }
import ./cards { Hand, Setup, Trip }
import ./dealer { Level }
import ./game { Game }
import ./samples
import ./state { ann, bob, heard_by, own_code_of, paired, seated }

test "until the end, a player is told the same whatever their mate holds" {
  other_hand = Hand { hunger: 0, meal: 3, trips: [Trip { hours: 5, fish: 3 }] }
  var states = [paired(), paired(Setup { ..samples.setup(), male: other_hand })]
  var tx = Tx.for_test()
  steps = samples.season_after(samples.perfect).steps
  for at, step in steps {
    var told = List<Text>()
    for edit state in states {
      state.play(edit tx, if step.bird is :female { ann } else { bob }, step.move)
      state.look(edit tx, ann)
      told.push(state.take_outbox(ann).text)
    }

    expect (told[0] == told[1]) == (at < steps.size - 1)
  }
}

// Returns a hand that can make any moves that this one can. Its trips catch more if `is_lucky`.
fn better_hand(hand: Hand, is_lucky: Bool) -> Hand {
  trips = List.filled_by(6, i => {
    Trip { hours: i + 2, fish: if is_lucky { 4 } else { hand.trip(i + 2)?.fish else 1 } }
  })

  Hand { hunger: 0, meal: 10, trips }
}

test "in either seat of a dealt season, a player is told the same whatever their mate holds" (
  level: Level,
  seed: Int,
  bird: Bird,
  is_lucky: Bool,
) {
  set_time_limit(120s)
  deal = dealer.deal(level, seed)
  var setup = copy deal.setup
  edit mates_hand = if bird is :female { setup.male } else { setup.female }
  mates_hand = better_hand(mates_hand, is_lucky)
  other_deal = Deal.checked(setup, deal.schedule) else panic("a better hand doesn't win")

  var states = [seated(deal), seated(other_deal)], tx = Tx.for_test()
  var season = Season(deal), listener = if bird is :female { ann } else { bob }
  for step in samples.stray_from(deal, seed).steps {
    for edit state in states {
      state.look(edit tx, listener)
      state.tell(edit tx, listener, state.log(listener))
      for move in samples.any_moves {
        refusal = season.game.refusal(bird, move) else continue
        expect state.play(edit tx, listener, move) fails :illegal(reason) and reason == refusal
      }
    }

    expect heard_by(edit states[0], listener) == heard_by(edit states[1], listener)

    // The player comes back on a new connection before each move.
    returning = states.map(state => own_code_of(state, listener))
    for at, edit state in states {
      listener = state.connect()
      state.join(edit tx, listener, returning[at])
      mate = if bird is :female { bob } else { ann }
      state.play(edit tx, if step.bird == bird { listener } else { mate }, step.move)
      _ = state.take_outbox(mate)
    }

    season.play(step.bird, step.move)
    has_other_catch_landed = season.steps.any(made => {
      made.bird != bird
        and made.end() <= season.game.hour
        and made.move is :fish(hours)
        and is_lucky
        and Game(deal.setup).osprey(made.bird).hand.trip(hours)?.fish != 4
    })

    is_revealed = has_other_catch_landed or season.is_over()
    expect (heard_by(edit states[0], listener) != heard_by(edit states[1], listener)) == is_revealed
    if is_revealed { return }
  }
}
