// How a match counts time. A round has a turn for each seat, and rounds and turns count from 1.

pub const min_players = 3
pub const max_players = 8
pub type PlayerCount = Int where min_players <= it <= max_players
pub type Seat = Int where 0 <= it < max_players

// Players move for `play_rounds`. The geysers then run on through dusk, so that there's still
// something to bet on in the last moves.
pub const play_rounds = 16
pub const last_round = 20
pub type Round = Int where 1 <= it <= last_round
pub type Turn = Int where 1 <= it <= last_round * max_players

pub fn round_of(turn: Turn, player_count: PlayerCount) -> Int {
  claim (result - 1) * player_count < turn <= result * player_count

  (turn - 1) / player_count + 1
}
