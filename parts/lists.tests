import ./samples { lists_of }

fn is_listed(number: Int, step: Int) -> Bool { number % step == 0 and number / step < 300 / step }

fn has(list: AdList, number: u32) -> Bool {
  match list {
    :sparse(sparse) => sparse.has(number)
    :dense(dense) => dense.has(number)
  }
}

test "lists that are stored side by side keep their own numbers" {
  steps = [1, 299, 2, 17, 16, 100, 18]
  lists = lists_of(300, number => {
    steps.filter(step => is_listed(number, step)).map(step => "every {step}")
  })

  for step in steps {
    word = try lists.get("every {step}")
    list = lists.list_of(word)
    expect (list is :dense(_)) == (step <= 2)
    expect word.count == 300 / step
    for number in 0..300 { expect has(list, u32(number)) == is_listed(number, step) }
  }

  expect lists.get("never") is none
}
