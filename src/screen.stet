// The words that a player reads during a season. This module is given only that player's View or
// log.
import ./cards { Hand, hours_per_weather, max_hunger, season_hours }
import ./game { Bird, Move, Refusal }
import ./season { LogEntry, View, step_during }

const label_width = 8
const hour_width = 2

pub fn board(view: View) -> Text {
  hours = season_hours(view.forecast)
  """

    {timeline(view)}
    Hour {view.hour} of {hours}. Egg warmth {view.warmth}. Fish in the nest: {view.fish}.
    Your hunger is {view.hand.hunger} of {max_hunger}, and a fish takes off {view.hand.meal}.
    Your trips: {trips(view.hand)}.
    {prompt(view)}
    """
}

pub fn trips(hand: Hand) -> Text {
  if hand.trips.is_empty() { return "none" }
  hand.trips.map(trip => "{trip.hours}h/{trip.fish} fish").join(", ")
}

fn prompt(view: View) -> Text {
  turn = view.turn else return "The season is over."
  if turn != view.bird { return "Waiting for your mate." }
  "Your move: {view.allowed_moves.map(move => as_typed(move)).join(", ")}"
}

pub fn as_typed(move: Move) -> Text {
  match move {
    :sit => "sit"
    :fish(hours) => "fish {hours}"
    :feed => "feed"
    :leave => "leave"
  }
}

// Draws the shared clock, with the hours that each bird has filled.
fn timeline(view: View) -> Text {
  card_width = hours_per_weather * hour_width
  starts = List.filled_by(view.forecast.size, card => "{card * hours_per_weather}")
  var rows: List<Text> = [
    row("hour", starts, card_width),
    row("weather", view.forecast.map(weather => "{weather.name} -{weather.chill}"), card_width),
  ]
  for bird in Bird.all {
    marks = List.filled_by(season_hours(view.forecast), hour => {
      "{mark(step_during(view.steps, bird, hour)?.move)}"
    })

    rows.push(row(if bird == view.bird { "you" } else { "mate" }, marks, hour_width))
  }

  rows.join("\n")
}

fn row(label: Str, cells: [Text], width: Size) -> Text {
  line = label.pad_end(label_width) + cells.map(cell => cell.pad_end(width)).join("")
  line.trim_end()
}

table mark(move: Move?) -> Str {
  some(:sit)     => "S"
  some(:fish(_)) => "~"
  some(:feed)    => "f"
  some(:leave)   => "-"
  none           => "."
}

// Tells what one command did, which was to make a single move one or more times, and what's next.
pub fn news(before: View, after: View) -> Text {
  steps = after.steps[before.steps.size..]
  first = steps[0]
  who = if first.bird == after.bird { "You" } else { "Your mate" }
  var lines: List<Text> = [
    "{who} will {phrase(first.move)} from hour {first.hour} to {steps[steps.size - 1].end()}.",
  ]

  lost = before.warmth - after.warmth
  if lost > 0 {
    lines.push("Nobody is sitting. The eggs lose {lost} warmth.")
  }

  landed = after.fish - before.fish + steps.count(step => step.move is :feed)
  if landed > 0 { lines.push("A catch of {landed} fish lands in the nest.") }

  lines.push(if after.turn == after.bird { board(after) } else { prompt(after) })
  lines.join("\n")
}

table phrase(move: Move) -> Str {
  :sit     => "sit"
  :fish(_) => "be out fishing"
  :feed    => "feed"
  :leave   => "leave the nest"
}

pub fn log(entries: [LogEntry], reader: Bird) -> Text {
  if entries.is_empty() { return "No moves yet." }
  entries.map(entry => log_line(entry, reader)).join("\n")
}

fn log_line(entry: LogEntry, reader: Bird) -> Text {
  who = if entry.step.bird == reader { "you" } else { "mate" }
  caught = if entry.fish is some(fish) { ", catch {fish}" } else { "" }
  "Hour {entry.step.hour}, {who}: {as_typed(entry.step.move)}{caught}"
}

pub table explain(refusal: Refusal) -> Str {
  :season_over     => "The season is over."
  :not_your_turn   => "It's your mate's move."
  :mate_is_sitting => "Your mate is already on the eggs."
  :too_hungry      => "You're too hungry to last that long."
  :no_such_trip    => "You hold no trip of that length."
  :back_too_late   => "That trip would run past the end of the season."
  :no_fish         => "There's no fish in the nest."
}
