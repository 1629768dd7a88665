// Ads are numbered from 0 along the Z-order curve. A span is the numbers from start up to, but not
// including, end.
pub data Span { start: u32, end: u32 } where start <= end

pub fn Span.size(self) -> Size { @end - @start }

pub spec fn Span.has(self, number: Int) -> Bool { @start <= number < @end }

// Returns the first number that fails a test, or the end. Those that pass must all come first.
pub inline fn Span.partition_point(self, passes: fn(u32) -> Bool) -> u32 {
  claim @start <= result <= @end

  var first = Int(@start), size = @size()
  while size > 1 {
    half = size / 2
    first += half * Int(passes(u32(first + half - 1)))
    size -= half
  }

  u32(first + Int(size == 1 and passes(u32(first))))
}
