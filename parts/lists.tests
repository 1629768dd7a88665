import ./samples { lists_of }

fn is_listed(number: Int, step: Int) -> Bool { number % step == 0 and number / step < 300 / step }

test "lists that are stored side by side keep their own numbers" {
  steps = [1, 299, 2, 17, 16, 100, 18]
  lists = lists_of(300, number => {
    steps.filter(step => is_listed(number, step)).map(step => "every {step}")
  })

  for step in steps {
    list = try lists.get("every {step}")
    expect (list is :dense(_)) == (step <= 2)
    expect list.count_in(Span { start: 0, end: 300 }) == 300 / step
    for number in 0..300 { expect list.has(u32(number)) == is_listed(number, step) }
  }

  expect lists.get("never") is none
}
