// Who guides whom. `players` has the seats of those who play on the night, in order of joining.
import ./week { Night, Seat, ShopCount }

pub const min_players = 2

pub data Partners { colleague: Seat, guide: Seat }

// Returns each seat's partners, or none for one that isn't playing.
pub fn pair_up(night: Night, players: [Seat], shop_count: ShopCount) -> List<Partners?> {
  proved require players.size >= min_players and is_in_order(players, shop_count)
  claim result.size == shop_count
  claim every seat, partners in result { (partners is not none) == players.has(seat) }
  claim every seat, partners in result {
    if partners is some(Partners { colleague, guide }) {
      colleague < shop_count
        and guide < shop_count
        and colleague != seat
        and guides(night, players, seat, colleague)
    }
  }

  claim every seat in 0..shop_count {
    every other in 0..shop_count {
      (result[seat]?.colleague == other) == (result[other]?.guide == seat)
    }
  }

  stride = stride_on(night, players.size)
  List.filled_by(shop_count, seat => players.find(seat).map(at => Partners {
    colleague: players[further_round(at, stride, players.size)],
    guide: players[further_round(at, players.size - stride, players.size)],
  }))
}

// How many places along each guide's colleague is. It changes nightly, so everyone guides everyone.
fn stride_on(night: Night, player_count: Size) -> Int {
  require player_count >= min_players
  claim 1 <= result < player_count

  1 + (night - 1) % (player_count - 1)
}

fn further_round(at: Size, places: Size, player_count: Size) -> Size {
  require at < player_count and places < player_count
  claim result == (at + places) % player_count

  ahead = at + places
  if ahead < player_count { ahead } else { ahead - player_count }
}

pub spec fn is_in_order(players: [Seat], shop_count: Int) -> Bool {
  every at, seat in players {
    seat < shop_count and every earlier in 0..at { players[earlier] < seat }
  }
}

// With k playing, each guides the one who is 1 + (night - 1) mod (k - 1) places further round.
pub spec fn guides(night: Night, players: [Seat], seat: Int, other: Int) -> Bool {
  opaque

  k = players.size
  k >= 2
    and players.find_where(player => player == seat) is some(at)
    and players[(at + 1 + (night - 1) % (k - 1)) % k] == other
}
