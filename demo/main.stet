// A mountain guide remarks on a walk. Her rules are in guide.json.

import remarks { Facts, Picker, Proposal, Rulebook }

const guide_rules: [u8] = embed "guide.json"

data Scene { second: Int, occasion: Text?, weather: Text, height: Int }

const walk: List<Scene> = [
  Scene { second: 0, occasion: "walk", weather: "sun", height: 1200 },
  Scene { second: 60, occasion: "walk", weather: "rain", height: 1500 },
  Scene { second: 120, occasion: "walk", weather: "rain", height: 1800 },
  Scene { second: 180, occasion: "walk", weather: "rain", height: 2100 },
  Scene { second: 200, occasion: "slip", weather: "rain", height: 2150 },
  Scene { second: 205, occasion: none, weather: "rain", height: 2150 },
  Scene { second: 240, occasion: "walk", weather: "rain", height: 2200 },
  Scene { second: 260, occasion: "slip", weather: "rain", height: 2250 },
  Scene { second: 300, occasion: "walk", weather: "sun", height: 2300 },
]

fn print(proposal: Proposal, scene: Scene) {
  ranking = [proposal.best] + proposal.runners_up
  fits = ranking.map(candidate => "{candidate.rule.name} {candidate.fit}").join(", ")
  Console.print("{scene.second}s, {scene.weather}, {scene.occasion else "follow-up"} ({fits})")
  Console.print("    {proposal.best.response.text}")
}

fn main() {
  var guide = Picker.new(Rulebook.from_json(guide_rules))
  for scene in walk {
    now = Moment.epoch() + scene.second * 1s
    facts: Facts =
      Map.of_pairs([("weather", :text(scene.weather)), ("height", :number(scene.height))])
    roll = Random.below(1_000_000)
    proposed = if scene.occasion is some(occasion) {
      guide.propose(occasion, facts, now, roll)
    } else {
      guide.propose_follow_up(facts, now, roll)
    }

    proposal = proposed else continue
    guide.confirm(proposal, now)
    print(proposal, scene)
  }
}
