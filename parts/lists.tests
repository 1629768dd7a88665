test "lists that are stored side by side keep their own numbers" {
  steps = [1, 299, 2, 17, 16, 100, 18]
  var lists = WordLists(300)
  for step in steps {
    lists.add("every {step}", List.filled_by(300 / step, i => u32(i * step)))
  }

  for step in steps {
    list = try lists.get("every {step}")
    expect (list is :dense(_)) == (step <= 2)
    expect list.count_in(Span { start: 0, end: 300 }) == 300 / step
    for number in 0..300 {
      expect list.has(u32(number)) == (number % step == 0 and number / step < 300 / step)
    }
  }

  expect lists.get("never") is none
}
