test "the partition point is found wherever it is" {
  span = Span { start: 3, end: u32(each(3..12)) }
  for point in span.start..=span.end {
    expect span.partition_point(number => number < point) == point
  }
}
