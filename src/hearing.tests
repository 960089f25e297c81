// All that one connection can make any other hear, which is rule 5 in NOTES.md.
import codec
import server/scenarios
import ./command { Command }
import ./scene {
  Place, Visitor, code_label, gone, invitation, own_code, pair_up, receive, reconnect, send,
  with_server,
}
import ./screen

test "a mate hears moves, and nothing else that's typed" with scenarios {
  with_server(() => {
    _ = pair_up()
    expect send("bob", "sit\n") == "It's your mate's move.\n"
    _ = send("bob", "i can wait three hours\nlook\nrules\nhelp\njoin hurry\n")
    expect receive("ann") == ""

    expect send("ann", "fish 9\n") == "You hold no trip of that length.\n"
    expect send("ann", "sit 8\n") == "You will sit from hour 0 to 1.\nWaiting for your mate.\n"
    expect receive("bob").starts_with("Your mate will sit from hour 0 to 1.\n\nhour ")
    expect send("bob", "sit\n") == "Your mate is already on the eggs.\n"
  })
}

type Deed =
  | send(Command)
  | chat(words: List<u8>)
  | use_code(which: u8)
  | sit(times: u8)
  | let_eggs_go_cold
  | flood
  | hang_up

// What the visitors know from their own replies. `codes` has the `join` line for every seat so far.
data Guestbook { places: Map<Visitor, Place> = Map(), codes: List<(Text, Place)> = [] }

fn line_for(command: Command) -> Text {
  match command {
    :new(level) => "new {level.name}"
    :practice(level, bird) => "practice {level.name} {bird.name}"
    :join(code) => "join {codec.hex(code.first_bytes(20))}"
    :play(:sit, times) => "sit {times}"
    :play(move, _) => screen.as_typed(move)
    :again(level) => "again {level?.name else ""}"
    :standin => "standin"
    :look => "look"
    :log => "log"
    :replay => "replay"
    :rules => "rules"
    :help => "help"
    :quit => "quit"
  }
}

fn Guestbook.holder(self, place: Place) -> Visitor? {
  Visitor.all.first_where(visitor => @places.get(visitor) == place)
}

fn Guestbook.mate_of(self, visitor: Visitor) -> Visitor? {
  place = try @places.get(visitor)
  @holder(Place { ..place, bird: place.bird.mate() })
}

fn Guestbook.vacate(edit self, visitor: Visitor, edit due: Map<Visitor, Text>) {
  if @mate_of(visitor) is some(mate) { due[mate] = gone }
  @places.swap_remove(visitor)
}

// Expects the others to hear what's due to them, and nothing at all besides.
fn expect_heard(actor: Visitor, heard: Map<Visitor, Text>, due: Map<Visitor, Text>) {
  for other in Visitor.all {
    if other != actor { expect heard.get(other) == (due.get(other) else "") }
  }
}

fn listen_to_others(actor: Visitor) -> Map<Visitor, Text> {
  Map.of(Visitor.all.filter(other => other != actor), other => (other, receive(other.name)))
}

// Sends a line, and returns the reply. The reply says what the line did, and that alone settles
// what everyone else is to hear.
fn Guestbook.type_line(edit self, actor: Visitor, line: Str) -> Text {
  reply = send(actor.name, "{line}\n")
  heard = listen_to_others(actor)
  var due = Map<Visitor, Text>()
  if reply.ends_with("Goodbye.\n") {
    @vacate(actor, edit due)
    reconnect(actor)
  } else if reply.starts_with("You are the ") {
    @vacate(actor, edit due)
    @take_place(actor, line, reply, edit due)
  } else if @mate_of(actor) is some(mate) {
    if reply.starts_with("You will ") {
      due[mate] = news_for_mate(reply, send(mate.name, "look\n"))
    }

    if reply.starts_with("A new ") {
      (code, _) =
        @codes.last_where(((_, place)) => @places.get(mate) == place) else panic("no code")
      due[mate] = "{reply.cut('\n').0}\n{code_label}{code}{send(mate.name, "look\n")}"
    }
  }

  expect_heard(actor, heard, due)
  reply
}

fn Guestbook.take_place(
  edit self,
  actor: Visitor,
  line: Str,
  reply: Str,
  edit due: Map<Visitor, Text>,
) {
  known = @codes.first_where(((join, _)) => join.trim() == line)?.1
  place = known else Place { nest: @codes.size, bird: :female }
  if line.starts_with("new") {
    @codes.push((invitation(reply), Place { ..place, bird: :male }))
  }

  if reply.contains(code_label) { @codes.push((own_code(reply), place)) }
  if @holder(place) is some(displaced) {
    due[displaced] = "Another connection has taken your seat, using your code.\n"
    @places.swap_remove(displaced)
  }

  @places[actor] = place
  if @mate_of(actor) is some(mate) { due[mate] = "Your mate is here.\n" }
}

// A mate hears the move and what came of it, as the mover did, and then what `look` would show.
fn news_for_mate(reply: Str, shown: Str) -> Text {
  events = reply.lines().filter(
    line => ["You will ", "Nobody is ", "A catch of "].any(start => line.starts_with(start))
  )
  ending = if reply.contains("The season is over.") {
    "The season is over.\n{shown}"
  } else if shown.contains("Your move: ") {
    shown
  } else {
    "Waiting for your mate.\n"
  }

  "Your mate{events.join("\n").trim_prefix("You")}\n{ending}"
}

fn Guestbook.act(edit self, actor: Visitor, deed: Deed) {
  match deed {
    :send(command) => _ = @type_line(actor, line_for(command))
    :chat(words) => _ = @type_line(actor, "psst {codec.hex(words.first_items(20))}")
    :use_code(which) => _ = @type_line(actor, copy @codes[which % @codes.size].0.trim())
    :sit(times) => _ = @type_line(actor, "sit {times % 4 + 1}")
    :let_eggs_go_cold => {
      mate = @mate_of(actor) else return
      while [actor, mate].count(bird => @type_line(bird, "leave").starts_with("You will")) > 0 {}
    }
    :flood => _ = @type_line(actor, "a".repeat(300))
    :hang_up => {
      var due = Map<Visitor, Text>()
      @vacate(actor, edit due)
      reconnect(actor)
      expect_heard(actor, listen_to_others(actor), due)
    }
  }
}

// Ann and Bob begin at one nest, and Cy and Di at none.
fn play_out(deeds: [(Visitor, Deed)]) {
  with_server(() => {
    var guestbook = Guestbook {}
    for visitor in Visitor.all { _ = receive(visitor.name) }
    opened = guestbook.type_line(:ann, "new easy")
    _ = guestbook.type_line(:bob, invitation(opened).trim())
    for (actor, deed) in deeds { guestbook.act(actor, deed) }
  })
}

test "a mate hears only moves, comings and goings, and a new season" (deeds: [(Visitor, Deed); 20])
    with scenarios {
  set_time_limit(120s)
  play_out(deeds)
}

test "each thing that a mate can hear, and each command that they can't" with scenarios {
  unheard: List<Command> = [
    :look,
    :log,
    :replay,
    :standin,
    :rules,
    :help,
    :join("hurry"),
    :again(none),
    :play(:fish(9), 1),
  ]
  heard: List<(Visitor, Deed)> = [
    (:ann, :send(:play(:leave, 1))),
    (:bob, :sit(2)),
    (:ann, :send(:log)),
    (:bob, :send(:log)),
    (:cy, :use_code(2)),  // Bob's own code takes the seat from Bob, who takes it back.
    (:bob, :use_code(2)),
    (:bob, :let_eggs_go_cold),
    (:ann, :send(:replay)),
    (:bob, :send(:again(:hard))),
    (:bob, :send(:replay)),
    (:bob, :send(:quit)),
    (:bob, :use_code(2)),
    (:bob, :flood),
    (:bob, :use_code(2)),
    (:bob, :hang_up),
    (:bob, :use_code(2)),
    (:bob, :send(:new(:easy))),
    (:di, :use_code(3)),  // Di is invited to Bob's new nest, which Bob leaves for Ann's.
    (:bob, :use_code(2)),
    (:bob, :send(:practice(:easy, :male))),
  ]
  play_out(
    unheard.flat_map(command => [(Visitor.ann, Deed.send(command)), (:bob, :send(command))]) + heard
  )
}
