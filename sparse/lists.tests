test "lists that are built in batches come in order" {
  count = each(0, 1, least_batch_size, 2 * least_batch_size + 5)
  lists = in_batches<Int>(count, (from, to, edit lists) => {
    for index in from..to { lists.push(List.filled(index % 3, index)) }
  })

  expect lists.size() == count
  for index in 0..count { expect lists.at(index) == List.filled(index % 3, index) }
}

test "dealing keeps the order of each list's items" (items: List<u8>) {
  lists = dealt(5, u8(0), deal => {
    for item in items { deal(item % 5, item) }
  })

  expect lists.size() == 5
  for index in 0..5 {
    expect lists.at(index) == items.filter(item => item % 5 == index)
  }
}
