import system { FakeStdout }

test "the demo tells the story of its week" {
  var stdout = FakeStdout.new()
  with Console = edit stdout { main() }
  expect stdout.out.utf8_lossy().lines() == [
    "Monday: 6 added, 0 removed, 0 moved",
    "Tuesday: 3 added, 3 removed, 2 moved",
    "Tuesday again: 0 added, 0 removed, 0 moved",
    "Wednesday: refused, since the list would need 7 slots, and it has 6",
    "Thursday: refused, since the change at index 1 isn't above the one before it",
    "The list is [50, 100, 300, 310, 320, 400]",
    "Card 210 is accepted",
    "Card 310 is blocked",
  ]
}
