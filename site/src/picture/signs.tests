import ../life/meddler { busy_script }

test "a new ripple starts at the seat of a scout who has inspected the site of its color" {
  var seen = 0
  meddler.watch(busy_script, 1, wood => {
    debate = wood.debate
    if debate.election.outcome != :open { return }
    for ripple in ripples(debate).filter(one => one.age == 0) {
      seen += 1
      id = debate.bodies.find_where(body => body.seat == ripple.at) else panic("nobody is there")
      expect debate.election.scouts[id].inspected.any(site => factions.color(site) == ripple.color)
    }
  })

  expect seen > 100
}
