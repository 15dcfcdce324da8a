fn history_of(numbers: [StoryNumber]) -> History {
  var history = History {}
  for number in numbers {
    history.add(Frozen.of(Story { number, headline: "", words: Set() }))
  }

  history
}

test "a recent count covers the window that ends at its story" {
  history = history_of([1, 4, 5, 9])
  expect [0, 1, 3, 4, 5, 6, 7, 8, 9, 100].map(as_of => history.recent_count(as_of, 3))
    == [0, 1, 1, 1, 2, 2, 1, 0, 1, 0]
}

test "a window may be longer than all the news" {
  expect history_of([1, 4, 5, 9]).recent_count(5, Int.max_value()) == 3
}

test "a word that was never seen has a count of 0" { expect History {}.recent_count(7, 3) == 0 }
