// Why a command did nothing, and the words that its player is told.
import ./game { Refusal }
import ./screen

pub type Rejection =
  | no_nest
  | unknown_code
  | own_nest
  | season_under_way
  | no_replay
  | mate_is_here
  | server_is_playing
  | illegal(Refusal)

pub table explain(rejection: Rejection) -> Str {
  :no_nest           => "You have no nest yet. Type new, or join and a code."
  :unknown_code      => "No seat has that code."
  :own_nest          => "You're already at that nest."
  :season_under_way  => "A season is under way. Type look to see it."
  :no_replay         => "No season has finished at this nest yet."
  :mate_is_here      => "Your mate is still here."
  :server_is_playing => "The server is already playing your mate."
  :illegal(refusal)  => screen.explain(refusal)
}
