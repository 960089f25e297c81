// The codes that lead to seats: a builder's invitation to her mate, and each player's own code.
part of state

const code_letters = "abcdefghjkmnpqrstuvwxyz23456789"  // None of these looks like another.

// What a code is good for. An invitation works only once, since the mate knows it.
data Pass { seat: Seat, is_invitation: Bool }

// Returns what a code is good for, while its nest is kept.
fn State.pass_for(self, code: Str) -> Pass? {
  pass = try @codes.get(code)
  if @nests.at(pass.seat.nest).has_expired(Clock.monotonic()) { none } else { pass }
}

pub fn State.is_own_code(self, code: Str) -> Bool {
  @pass_for(code) is some(pass) and not pass.is_invitation
}

fn State.give_return_code(edit self, edit tx: Tx, seat: Seat) {
  claim keeps_seasons(old self, self)

  @issue_code(Pass { seat, is_invitation: false })
  @show_return_code(edit tx, seat)
}

fn State.show_return_code(edit self, edit tx: Tx, seat: Seat) {
  claim identical(@nests, old @nests)

  nest = @nests.at(seat.nest)
  if not nest.players.has(seat.bird) { return }  // The server's seat in practice has no code.

  code = nest.codes.get(seat.bird) else panic("a person's seat has a code")
  @tell_seat(edit tx, seat, "If you're cut off, come back with your own code: join {code}")
}

fn State.issue_code(edit self, pass: Pass) {
  claim keeps_seasons(old self, self)

  // An own code is longer, since nothing limits how often an address can try to guess one.
  groups = if pass.is_invitation { 3 } else { 4 }
  var code = random_code(groups)
  while @codes.has(code) { code = random_code(groups) }
  @codes.put(code, pass)
  @nests.at_to_edit(pass.seat.nest).codes[pass.seat.bird] = code
}

// Returns a code such as "k3vq-8hna-x2pd". Three groups have 59 random bits, and four have 79.
fn random_code(groups: Int) -> Text {
  var code = ""
  for at in 0..4 * groups {
    if at > 0 and at % 4 == 0 { code.push('-') }
    code.push(code_letters[random_id(code_letters.size)])
  }

  code
}
