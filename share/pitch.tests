import ./samples { ended, sent }

test "a pitch may follow a refusal or a withdrawal, even on the same day" {
  first = sent("mara", 1, ended(each(Outcome.refused, Outcome.withdrawn), 4))
  expect is_one_at_a_time([first, sent("noor", each(4, 5))])
}

test "a pitch can't follow one that's open, sold, or ended later" {
  first =
    each(sent("mara", 1), sent("mara", 1, ended(:sold, 2)), sent("mara", 1, ended(:refused, 5)))
  expect not is_one_at_a_time([first, sent("noor", 4)])
}
