// The birds that a loft starts with, and what a chick gets from its parents.
import random { Rng }
import ./bird { Bird, Keenness, Plumage, Sex }
import ./calendar { Season }
import ./trust { ByCue, Cue, Trust }

// Each cue has a specialist of each sex, so the player can breed toward any of them.
pub fn founders() -> List<Bird> {
  [
    founder(1, "Needle", :hen, :blue_bar, ByCue { sun: 2, landmarks: 1, compass: 5 }),
    founder(2, "Admiral", :cock, :black, ByCue { sun: 1, landmarks: 2, compass: 5 }),
    founder(3, "Marigold", :hen, :red, ByCue { sun: 4, landmarks: 2, compass: 2 }),
    founder(4, "Dandy", :cock, :mealy, ByCue { sun: 4, landmarks: 1, compass: 3 }),
    founder(5, "Tansy", :hen, :white, ByCue { sun: 2, landmarks: 4, compass: 2 }),
    founder(6, "Parson", :cock, :chequer, ByCue { sun: 2, landmarks: 4, compass: 3 }),
  ]
}

// A founder leans toward the senses that it's keenest in.
fn founder(id: Int, name: Str, sex: Sex, plumage: Plumage, keenness: ByCue<Keenness>) -> Bird {
  total = keenness.sun + keenness.landmarks + keenness.compass
  (sun, landmarks) = (keenness.sun * 100 / total, keenness.landmarks * 100 / total)
  trust: Trust = ByCue { sun, landmarks, compass: 100 - sun - landmarks }
  Bird { id, name, sex, plumage, first_season: 1, keenness, imprint: 0, trust }
}

const chick_names: List<Text> = [
  "Pip", "Comet", "Bramble", "Flint", "Juniper", "Skipper", "Clover", "Ember",
  "Thistle", "Bracken", "Sixpence", "Quill", "Damson", "Tinker", "Halley",
]

// What's settled about a chick before its parents are chosen.
pub data Egg { id: Int, sex: Sex, first_season: Season, declination: Int, seed: Int }

// Each sense is as keen as one parent's, or one better, and trust is halfway between theirs. The
// compass takes up the rounding.
pub spec fn takes_after(chick: Bird, hen: Bird, cock: Bird) -> Bool {
  every cue: Cue {
    keenness = chick.keenness.of(cue)
    (0 <= keenness - hen.keenness.of(cue) <= 1 or 0 <= keenness - cock.keenness.of(cue) <= 1)
      and -1 <= chick.trust.of(cue) * 2 - hen.trust.of(cue) - cock.trust.of(cue) <= 2
  }
}

pub fn hatch(egg: Egg, hen: Bird, cock: Bird) -> Bird {
  claim result.id == egg.id and result.sex == egg.sex and result.whereabouts == :home

  // A chick has flown past nothing, and its compass is true for the field that it hatches in.
  claim result.known.is_empty()
  claim result.compass_error(egg.declination) == 0
  claim takes_after(result, hen, cock)

  var rng = random.stream(egg.seed, egg.id * 10_000 + hen.id * 100 + cock.id)
  Bird {
    id: egg.id,
    name: chick_names[egg.id.floor_mod(chick_names.size)],
    sex: egg.sex,
    plumage: inherit_plumage(hen.plumage, cock.plumage, edit rng),
    first_season: egg.first_season,
    parents: [hen.name, cock.name],
    keenness: ByCue {
      sun: inherit(hen.keenness.sun, cock.keenness.sun, edit rng),
      landmarks: inherit(hen.keenness.landmarks, cock.keenness.landmarks, edit rng),
      compass: inherit(hen.keenness.compass, cock.keenness.compass, edit rng),
    },
    imprint: egg.declination,
    trust: upbringing(hen.trust, cock.trust),
  }
}

// The least and the most keenness that a chick of these parents can have.
pub fn keenness_range(hen: Keenness, cock: Keenness) -> (Keenness, Keenness) {
  (min(hen, cock), min(max(hen, cock) + 1, 5))
}

// A chick takes after one parent, and now and then outdoes it.
fn inherit(hen: Keenness, cock: Keenness, edit rng: Rng) -> Keenness {
  claim keenness_range(hen, cock).0 <= result <= keenness_range(hen, cock).1

  inherited = if rng.chance(0.5) { hen } else { cock }
  if rng.chance(0.3) { min(inherited + 1, 5) } else { inherited }
}

// The odd throwback keeps an inbred loft from ending up all one color.
fn inherit_plumage(hen: Plumage, cock: Plumage, edit rng: Rng) -> Plumage {
  if hen == cock and rng.chance(0.5) { return Plumage.all[rng.below(Plumage.all.size)] }
  if rng.chance(0.5) { hen } else { cock }
}

// A chick starts out with trust halfway between its parents'.
pub fn upbringing(hen: Trust, cock: Trust) -> Trust {
  (sun, landmarks) = ((hen.sun + cock.sun) / 2, (hen.landmarks + cock.landmarks) / 2)
  ByCue { sun, landmarks, compass: 100 - sun - landmarks }
}
