// What a swarm is offered and the rules that it votes by, with some ready-made experiments.
import random
import ../rules/election { Election, Quorum }
import ../rules/hollow { Hollow, Liters, Percent, Site }
import ./debate { Debate }

pub data Setup { hollows: Map<Site, Hollow>, quorum: Quorum = 20, allows_butting: Bool = true }

// A part of a Setup that the viewer can change.
pub type Setting = hollow(Site) | quorum | butting

pub fn Setup.agrees_on(self, setting: Setting, other: Setup) -> Bool {
  claim if setting is :hollow(site) { result == (@hollows.get(site) == other.hollows.get(site)) }
  claim if setting == :quorum { result == (@quorum == other.quorum) }
  claim if setting == :butting { result == (@allows_butting == other.allows_butting) }

  match setting {
    :hollow(site) => @hollows.get(site) == other.hollows.get(site)
    :quorum => @quorum == other.quorum
    :butting => @allows_butting == other.allows_butting
  }
}

// The seed settles all that's left to chance.
pub fn Setup.open_debate(self, seed: Int) -> Debate {
  var debate = Debate(Election(@hollows, @quorum), seed)
  debate.allows_butting = @allows_butting
  debate
}

pub fn hollows_of(offers: [(Site, Liters, Percent)]) -> Map<Site, Hollow> {
  Map.of(offers, ((site, liters, exposure)) => (site, Hollow { liters, exposure }))
}

// Three or four hollows, such as rot and woodpeckers might leave.
pub fn wild_hollows(seed: Int) -> Map<Site, Hollow> {
  var rng = random.new(seed), hollows = Map<Site, Hollow>()
  count = rng.between(3, 4)
  for site in rng.sample(Site.all, count) {
    hollows[site] = Hollow { liters: rng.between(24, 75), exposure: rng.between(0, 45) }
  }

  hollows
}

pub table Lesson | title: Str      | question: Str {
  far_prize      | "The far prize" | "The best hollow is the farthest. Can it overtake the near ones?"
  hasty_vote     | "A hasty vote"  | "The willow is best, but three scouts make a quorum. Try several swarms."
  goldilocks     | "Goldilocks"    | "Five sizes, all sheltered. Which will the bees find just right?"
  deadlock       | "Deadlock"      | "Twin hollows, a high quorum and no head-butts. If it sticks, turn them on."
  hard_times     | "Hard times"    | "Every hollow is poor. Will hunger make the scouts less choosy in time?"
  bare_wood      | "A bare wood"   | "Every tree is solid. The swarm has three minutes, and you have the chisel."
}

pub fn Lesson.setup(self) -> Setup {
  far_prize = hollows_of([(:oak, 40, 60), (:birch, 22, 10), (:pine, 85, 10), (:willow, 40, 5)])
  match self {
    :far_prize => Setup { hollows: far_prize }
    :hasty_vote => Setup { hollows: far_prize, quorum: 3 }
    :goldilocks => Setup {
      hollows: hollows_of([
        (:oak, 100, 10), (:birch, 12, 10), (:pine, 80, 10), (:cherry, 40, 10), (:willow, 24, 10),
      ]),
    }
    :deadlock => Setup {
      hollows: hollows_of([(:pine, 40, 5), (:cherry, 40, 5)]),
      quorum: 35,
      allows_butting: false,
    }
    :hard_times => Setup {
      hollows: hollows_of([(:oak, 90, 10), (:pine, 40, 65), (:cherry, 22, 5)]),
    }
    :bare_wood => Setup { hollows: Map() }
  }
}
