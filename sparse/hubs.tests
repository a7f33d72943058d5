test "an ordinary vertex has five times the median's neighbours up to 124, or else three times" {
  expect [4, 24, 25, 41, 42, 100].map(most_if_ordinary) == [20, 120, 124, 124, 126, 300]
}

test "a few huge hubs don't make the others wait, but 300 do" {
  expect most_if_lesser(List.filled(700, 100) + List.filled(299, 9000)) == 50
  expect most_if_lesser(List.filled(700, 100) + List.filled(300, 9000)) == 4500
}

test "hubs replace a separator if they weigh 300 or more, and under two thirds as much" {
  expect should_replace(300, 9000) and not should_replace(299, 9000)
  expect should_replace(599, 900) and not should_replace(600, 900)
}
