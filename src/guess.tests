test "a line is written a part at a time, and rubbed out by shortening it" {
  var guess = Guess {}
  expect guess.spells() is none
  guess.lines[1].cycle(:water)
  guess.lines[1].cycle(:water)
  for _ in 0..2 { guess.lines[1].cycle(:warmth) }
  for _ in 0..20 { guess.lines[1].lengthen() }
  expect guess.spells()
    == Trigger.of([Spell { condition: Condition { warmth: :mild, water: :wet }, days: 14 }])
  guess.lines[1].cycle(:water)
  expect guess.lines[1].condition == Condition { warmth: :mild }
  for _ in 0..20 { guess.lines[1].shorten() }
  expect guess == Guess {}
}
