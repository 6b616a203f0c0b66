test "figures are in degrees or millimeters" {
  expect range(:slant, 44, 56) == "10 to 14°"
  expect range(:slant, 6, 19) == "-6 to 0°"
  expect range(:tails, 25, 75) == "3.8 to 7.4 mm"
  expect range(:loops, 50, 50) == "2.2 mm"
}

test "rounding never makes a forger's figure look like the end of the normal range" {
  for habit in Habit.all {
    for level in 0..=92 { expect figure(habit, level) != figure(habit, level + 8) }
  }
}

test "each remark points the way that its measure goes" {
  words = [
    ("less to the right", "further to the right"),
    ("thinner loops", "fatter loops"),
    ("tighter joins", "longer joins"),
    ("shorter tails", "deeper tails"),
    ("shorter crossbars", "longer crossbars"),
    ("dots lower", "dots higher"),
  ]
  for i, habit in Habit.all {
    expect remark(habit, :less).contains(words[i].0) and remark(habit, :more).contains(words[i].1)
    expect remark(habit, :normal).contains("just")
  }
}
