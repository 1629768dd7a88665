// Keeps track of about how much room a segment's ads take. This only decides when segments are
// built again, and never what a search finds.

// An ordinary ad weighs 1, and only the weights of the rest are kept. Going by the number of ads
// would let a few long ones hold on to most of the memory after they're gone.
pub type Weights { long: Map<Int, Size> = Map(), added: Size = 0, removed: Size = 0 }

const bytes_per_unit = 512
const bytes_per_entry = 8

pub fn Weights.new() -> Weights { Weights {} }

pub inline fn Weights.add(edit self, id: Int, words: [Str]) {
  weight = 1 + (words.size * bytes_per_entry + words.sum(word => word.size)) / bytes_per_unit
  if weight > 1 { @long[id] = weight }
  @added += weight
}

pub fn Weights.remove(edit self, id: Int) { @removed += @long.get(id) else 1 }

// The weight of the ads that haven't been removed.
pub fn Weights.left(self) -> Size { @added - @removed }

// Whether so much has been removed that the rest is worth building again.
pub fn Weights.is_worn(self) -> Bool { 4 * @removed > @added }
