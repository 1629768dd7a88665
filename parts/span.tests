test "the partition point is found wherever it is" {
  start = each(3, u32.max_value() - 8)
  span = Span { start, end: start + u32(each(0..9)) }
  for point in span.start..=span.end {
    expect span.partition_point(number => number < point) == point
  }
}
