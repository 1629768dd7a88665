// The order in which a search returns ads.

import ./ad_log { Ad }
import ./origin { Origin }

pub data Rank { squared_distance: Int, id: Int }

// This is before every ad's rank, since no distance is negative.
pub const before_all = Rank { squared_distance: -1, id: 0 }

// This is after every ad's rank, since the grid is too small for such a distance.
pub const after_all = Rank { squared_distance: Int.max_value(), id: 0 }

// Nearer ads come first, and equally near ones go by id. No two ads share an id, so a rank says
// exactly where a page ended.
pub fn Rank.is_before(self, other: Rank) -> Bool {
  claim result == ((@squared_distance, @id) < (other.squared_distance, other.id))

  if @squared_distance == other.squared_distance {
    @id < other.id
  } else {
    @squared_distance < other.squared_distance
  }
}

// The rank of the ad with some number.
pub spec fn rank_at(ads: [Ad], origin: Origin, number: Int) -> Rank {
  ad = ads.get(number) else return after_all
  Rank { squared_distance: origin.squared_distance(ad.at), id: ad.id }
}
