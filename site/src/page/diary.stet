// What one scout is doing, and what she has seen.
import ../rules/hollow { Site }
import ../rules/scout { Scout }

pub fn describe(id: Int, scout: Scout) -> Text {
  seen = Site.all.filter(site => scout.inspected.has(site)).map(site => "the {site.name}")
  "Scout {id + 1} {activity(scout)}. She has inspected {listed(seen)}."
}

fn activity(scout: Scout) -> Text {
  match scout.task {
    :resting => if scout.backs is some(site) {
      "still backs the {site.name}"
    } else {
      "is undecided"
    }
    :searching => "is searching the wood"
    :watching(site) => "is watching a dance for the {site.name}"
    :flying_to(site) => "is flying to the {site.name}"
    :inspecting(site) => "is pacing out the {site.name}"
    :flying_home => if scout.backs is none {
      "is flying home unmoved"
    } else {
      "is flying home to dance"
    }
    :dancing(site) =>
      "is dancing for the {site.name}, with {scout.runs_left.with_noun("run", "runs")} to go"
  }
}

fn listed(names: [Text]) -> Text {
  last = names.last() else return "nothing yet"
  if names.size == 1 { last } else { "{names[..names.size - 1].join(", ")} and {last}" }
}
