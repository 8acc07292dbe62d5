import test_tabs { css, wait }
import ../viewer { open_world }

test "the leader's peak touches the top, and every line shares its scale" {
  samples = [Sample { backing: [0, 0, 0, 0, 0] }, Sample { backing: [40, 0, 10, 0, 0] }]
  expect lines_of(samples, Axes.fitting(samples)).map(line => (line.site, line.points))
    == [(:oak, "0.0,90.0 2.8,0.0"), (:pine, "0.0,90.0 2.8,67.5")]
}

test "the scales show 90 seconds, a peak of 24 and a tie at 14, with both initials" {
  samples = List.filled_by(91, second => {
    Sample { backing: [if second == 50 { 24 } else { 14 }, 0, 14, 0, 0] }
  })

  axes = Axes.fitting(samples)
  expect axes.seconds.marks() == [0, 15, 30, 45, 60, 75, 90]
  expect axes.backers.marks() == [0, 5, 10, 15, 20, 25]
  expect lines_of(samples, axes).map(line => (line.site, line.end_x, line.end_y, line.initial_y))
    == [(:oak, 166.0, 39.6, 39.6), (:pine, 166.0, 39.6, 52.6)]
}

test "the scales fit a debate that hasn't begun, and the longest with every scout on one side" {
  (empty, full) =
    (Axes.fitting([]), Axes.fitting(List.filled(181, Sample { backing: [100, 0, 0, 0, 0] })))
  expect empty.seconds.marks() == [0, 15, 30, 45, 60] and empty.backers.marks() == [0, 5, 10, 15]
  expect lines_of([], empty).is_empty()
  expect full.seconds.marks() == [0, 30, 60, 90, 120, 150, 180]
  expect full.backers.marks() == [0, 20, 40, 60, 80, 100]
}

type Backers = Int where 0 <= it <= 20

test "initials stay apart, in order and on the chart, however the lines end" (ends: [Backers; 5]) {
  samples = [
    Sample { backing: [1, 1, 1, 1, 1] },
    Sample { backing: List.filled_by(5, k => ends[k]) },
  ]
  lines = lines_of(samples, Axes.fitting(samples))
  expect lines.map(line => line.site) == Site.all
  for k, line in lines {
    expect 0 <= line.initial_y <= 90
    for other in 0..5 {
      drop = lines[other].initial_y - line.initial_y
      expect other == k or drop.abs() > 12.99
      expect ends[other] >= ends[k] or drop > 0
    }
  }
}

test "the chart can be read off its marks, on a laptop and on a phone" with test_tabs {
  set_time_limit(5m)
  tab = open_world()
  wait(2s)
  tab.click("Pause")
  expect tab.texts(css(".chart .unit")) == ["Backers", "Seconds"]
  expect tab.texts(css(".backers text")) == ["0", "5", "10", "15"]
  expect tab.texts(css(".seconds text")) == ["0", "15", "30", "45", "60"]
  expect tab.texts(css(".support text")) == ["O", "P", "W"]
  for (screen_width, screen_height) in [(1366, 768), (360, 740), (844, 390)] {
    tab.resize(screen_width, screen_height)
    frame = tab.bounding_box(css(".chart"))
    oak = tab.bounding_box(css(".support text", text: "O"))
    pine = tab.bounding_box(css(".support text", text: "P"))
    willow = tab.bounding_box(css(".support text", text: "W"))
    expect oak.y - pine.y >= 12 and willow.y - oak.y >= 12
    expect willow.x + willow.width < frame.x + frame.width

    // The oak has its most backers so far, which is 5, after 30 seconds.
    line = tab.bounding_box(css("polyline.oak"))
    five = tab.bounding_box(css(".backers text:nth-of-type(2)"))
    thirty = tab.bounding_box(css(".seconds text", text: "30"))
    expect five.height >= 12 and thirty.height >= 12 and oak.height >= 12
    expect (line.y - five.y - five.height / 2).abs() < 2
    expect (line.x + line.width - thirty.x - thirty.width / 2).abs() < 2
  }
}
