import ./fixtures { amal }

fn differences_from(reported: List<StoryNumber>?) -> List<Difference> {
  parsed = feed.parse("search amal: rain\nstory: Rain\nstory: Snow\nstory: More rain")
  var outcome = Outcome {}
  if reported is some(matches) {
    outcome.first_words[amal] = "rain"
    outcome.matches["amal"] = matches
  }

  differences(parsed, outcome)
}

test "a single server's matches pass" { expect differences_from([1, 3]).is_empty() }

test "a missed, repeated or false match is noticed, and so is a search that was lost" {
  wrong = [Difference { search: "amal", expected: [1, 3] }]
  expect differences_from([1]) == wrong
  expect differences_from([1, 3, 3]) == wrong
  expect differences_from([1, 2, 3]) == wrong
  expect differences_from(none) == wrong
}

test "a search is judged whole, and needs every alternative to have been filed" {
  parsed = feed.parse("search amal: rain OR snow OR hail\nstory: Rain and snow\nstory: Snow")
  var outcome = Outcome {}
  for index, word in ["rain", "snow", "hail"] {
    outcome.first_words[AlternativeId { search: "amal", index }] = word
  }

  outcome.matches["amal"] = [1, 2]
  expect differences(parsed, outcome).is_empty()
  match each(0..3) {
    0 => outcome.matches["amal"] = [1, 1, 2]
    1 => outcome.matches["amal"] = [1]
    else => outcome.first_words.retain((id, _) => id.index != 2)
  }

  expect differences(parsed, outcome) == [Difference { search: "amal", expected: [1, 2] }]
}

test "a cancelled search needs the stories before its cancellation, and no later one" {
  parsed = feed.parse("search amal: rain\nstory: Rain\nstory: Rain\ncancel: amal\nstory: Rain")
  var outcome = Outcome {}
  outcome.first_words[amal] = "rain"
  outcome.matches["amal"] = [1, 2]
  expect differences(parsed, outcome).is_empty()
  match each(0..3) {
    0 => outcome.matches["amal"] = [1, 2, 3]
    1 => outcome.matches["amal"] = [1]
    else => outcome.first_words.clear()
  }

  expect differences(parsed, outcome) == [Difference { search: "amal", expected: [1, 2] }]
}
