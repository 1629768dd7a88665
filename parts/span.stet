// Ads are numbered from 0 along the Z-order curve. A span is the numbers from start up to, but not
// including, end.
pub data Span { start: u32, end: u32 } where start <= end

pub fn Span.size(self) -> Size { @end - @start }
