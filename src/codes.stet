// The codes that lead to seats: a builder's invitation to her mate, and each player's own code.
//
// Each code is kept twice. `State.codes` finds the seat for a code that's typed, and `Nest.codes`
// finds the code for a seat, to show it or to withdraw it without a search. They stay in step
// because only `issue_code` and `withdraw_codes` add or remove a code.
part of state

const code_letters = "abcdefghjkmnpqrstuvwxyz23456789"  // None of these looks like another.

// What a code is good for. An invitation works only once, since the mate knows it.
data Pass { seat: Seat, is_invitation: Bool }

// Returns what a code is good for, while its nest is kept.
fn State.pass_for(self, code: Str) -> Pass? {
  pass = try @codes.get(code)
  if @nests.at(pass.seat.nest).has_expired(Clock.monotonic()) { none } else { pass }
}

fn State.code_for(self, seat: Seat) -> Str {
  @nests.at(seat.nest).codes.get(seat.bird) else panic("a person's seat has a code")
}

pub fn State.is_own_code(self, code: Str) -> Bool {
  @pass_for(code) is some(pass) and not pass.is_invitation
}

fn State.issue_invitation(edit self, seat: Seat) { @issue_code(Pass { seat, is_invitation: true }) }

// Returns a seat's invitation, if nobody has taken it up yet.
fn State.unused_invitation(self, seat: Seat) -> Str? {
  code = @code_for(seat)
  if @codes.at(code).is_invitation { code } else { none }
}

// Gives a seat's first player their own code, which takes the place of any invitation.
fn State.give_own_code(edit self, edit tx: Tx, seat: Seat) {
  claim keeps_seasons(old self, self)

  @issue_code(Pass { seat, is_invitation: false })
  @show_own_code(edit tx, seat)
}

fn State.show_own_code(edit self, edit tx: Tx, seat: Seat) {
  claim identical(@nests, old @nests)

  // The server's seat in practice has no code.
  if not @nests.at(seat.nest).players.has(seat.bird) { return }

  code = @code_for(seat)
  @tell_seat(edit tx, seat, "If you're cut off, come back with your own code: join {code}")
}

// A seat has one code at a time, so this withdraws any that it had.
fn State.issue_code(edit self, pass: Pass) {
  claim keeps_seasons(old self, self)

  // An own code is longer, since nothing limits how often an address can try to guess one.
  groups = if pass.is_invitation { 3 } else { 4 }
  var code = random_code(groups)
  while @codes.has(code) { code = random_code(groups) }

  edit nest = @nests.at_to_edit(pass.seat.nest)
  if nest.codes.get(pass.seat.bird) is some(spent) { @codes.remove(spent) }
  @codes.put(code, pass)
  nest.codes[pass.seat.bird] = code
}

// This is for a nest that's being removed, whose own copies go with it.
fn State.withdraw_codes(edit self, id: NestId) {
  for code in @nests.at(id).codes.values() { @codes.remove(code) }
}

// Returns a code such as "k3vq-8hna-x2pd". Three groups have 59 random bits, and four have 79.
fn random_code(groups: Int) -> Text {
  var code = ""
  for at in 0..4 * groups {
    if at > 0 and at % 4 == 0 { code.push('-') }
    code.push(code_letters[random_id(code_letters.size)])
  }

  code
}
