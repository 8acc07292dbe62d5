import ../rules/scout { Move }

expect describe(0, Scout()) == "Scout 1 is undecided. She has inspected nothing yet."

test "a diary names every hollow that she has been inside" {
  var traveler = Scout()
  for site in [Site.willow, :oak, :pine] {
    appeal = if site == :pine { 75 } else { 10 }
    for move in [Move.visit(site), :enter, :judge(appeal), :land] { traveler.act(move) }
  }

  expect describe(6, traveler)
    == "Scout 7 is dancing for the pine, with 8 runs to go. She has inspected the oak, the pine and the willow."
}
