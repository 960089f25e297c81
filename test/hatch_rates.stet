// Has the server play both seats of 1,000 deals at each level, and prints README.md's figures. Its
// rules of thumb were tuned on other deals.
import /src/dealer { Deal, Level }
import /src/instinct
import /src/season { Season }

const deal_count = 1000

table fewest_hatched(level: Level) -> Int {
  :easy   => 700
  :normal => 450
  :hard   => 250
}

fn hatches(deal: Deal) -> Bool {
  var season = Season(deal)
  while season.game.turn() is some(bird) { season.play(bird, instinct.choose(season.view(bird))) }
  season.game.outcome() == :hatched
}

fn main() {
  seeds = List.filled_by(deal_count, seed => seed)
  for level in Level.all {
    hatched = seeds.count(seed => hatches(dealer.deal(level, seed)))
    Console.print("{level.name}: {hatched} of {deal_count} hatched")
    if hatched < fewest_hatched(level) { panic("too few seasons hatched") }
  }
}
