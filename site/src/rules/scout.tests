fn Scout.make_trip(edit self, site: Site, appeal: Percent) {
  for move in [Move.visit(site), :enter, :judge(appeal), :land] { @act(move) }
}

// Dances to the end, and returns how many runs that took.
fn Scout.dance_out(edit self) -> Int {
  var runs = 0
  while @task is :dancing(_) {
    @act(:waggle)
    runs += 1
  }

  runs
}

fn dance_lengths(appeal: Percent) -> List<Int> {
  var scout = Scout(), lengths = List<Int>()
  loop {
    scout.make_trip(:oak, appeal)
    if scout.backs is none { return lengths }
    lengths.push(scout.dance_out())
  }
}

test dance_lengths {
  100 => [10, 8, 6, 4, 2]
  60  => [6, 4, 2]
  25  => [3, 1]
  24  => []
}

test "watching a dance wins no support until she has been inside" {
  var scout = Scout()
  for move in [Move.watch(:pine), :judge(90), :land, :visit(:pine), :judge(90), :enter] {
    scout.act(move)
    expect scout.backs is none
  }

  scout.act(:judge(90))
  scout.act(:land)
  expect scout.task == :dancing(:pine)
}

test "a backer ignores other sites" {
  var scout = Scout()
  scout.make_trip(:oak, 80)
  _ = scout.dance_out()
  scout.act(each(Move.search, :watch(:pine), :visit(:pine)))
  expect scout.task == :resting
}

test "a butt ends a dance, and a half-hearted dancer gives up" {
  var scout = Scout()
  scout.make_trip(:oak, 60)
  scout.act(:get_butted)
  expect scout.task == :resting and scout.zeal == 38
  scout.make_trip(:oak, 60)
  scout.act(:get_butted)
  expect scout.backs is none
}

test "she drops a hollow that she finds spoiled" {
  var scout = Scout()
  scout.make_trip(:oak, 100)
  _ = scout.dance_out()
  scout.make_trip(:oak, 20)
  expect scout.backs is none and scout.task == :resting
}
