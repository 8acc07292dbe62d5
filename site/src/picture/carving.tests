import ../life/world { run_until, snug, world_with }
import ../rules/day { Phase }
import ../rules/hollow { Hollow }

const hopeless = Hollow { liters: 10, exposure: 100 }

test "a change after the close is only an outline, until the next swarm comes" {
  (pine, ending) = each((snug, Phase.piping(:pine)), (hopeless, Phase.starved))
  var wood = world_with([])
  wood.carve(:pine, pine)
  wood.carve(:oak, hopeless)
  wood.carve(:willow, hopeless)
  expect outlines(wood).is_empty()
  run_until(edit wood, ending)
  at_close = cutaway.all_in(wood)

  wood.carve(:oak, snug)
  wood.carve(:birch, snug)
  wood.fill_in(:willow)
  expect cutaway.all_in(wood) == at_close
  expect outlines(wood).map(outline => outline.cavity)
    == [stage.cavity(:oak, snug), stage.cavity(:birch, snug)]
  expect marks(wood).map(mark => mark.color) == [factions.color(:cherry)]

  wood.call_swarm()
  expect outlines(wood).is_empty()
  expect marks(wood).map(mark => mark.color) == [factions.color(:cherry), factions.color(:willow)]
}
