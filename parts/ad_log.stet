// Keeps the ads that have been added, and says whether an id is taken.

import ./grid { Point }

pub data Ad { id: Int, at: Point }

pub spec fn have_different_ids(ads: [Ad]) -> Bool { ads.all_distinct(ad => ad.id) }

// Ads usually arrive in order of id. The first rising_count did, so they can be searched where they
// are, and only the ids of the rest need a set.
pub type AdLog { pub readonly ads: List<Ad>, rising_count: Size, later_ids: Set<Int> }
  claim @rising_count <= @ads.size
  claim have_different_ids(@ads)
  claim every later in 0..@rising_count {
    every earlier in 0..later { @ads[earlier].id < @ads[later].id }
  }

  claim every id: Int {
    @later_ids.has(id) == @ads[@rising_count..].any(ad => ad.id == id)
  }

pub fn AdLog.new() -> AdLog { AdLog { ads: [], rising_count: 0, later_ids: Set() } }

pub fn AdLog.has(self, id: Int) -> Bool {
  if @rising_count < @ads.size and @later_ids.has(id) { return true }
  rising = @ads[..@rising_count]
  if rising.is_empty() or rising[rising.size - 1].id < id { return false }
  rising[rising.partition_point(ad => ad.id < id)].id == id
}

pub fn AdLog.add(edit self, ad: Ad) {
  proved require not @ads.any(other => other.id == ad.id)

  if @rising_count == @ads.size and (@ads.is_empty() or @ads[@ads.size - 1].id < ad.id) {
    @rising_count += 1
  } else {
    @later_ids.add(ad.id)
  }

  @ads.push(ad)
}
