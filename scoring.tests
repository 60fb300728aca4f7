import random
import ./request { Options, Request }
import ./samples { item_id, metals, seeded }
import ./survey { Survey }

const metal = CategoryId(0)

test "common words get the same scores together as they would one by one" (seed: u64) {
  var rng = random.new(seed), lines: List<Text> = ["a: tin zinc w0", "b: tin zinc w0"]
  word_count = 1 + rng.below(4)
  for at in 0..rng.below(12) {
    items = List.filled_by(rng.below(6), _ => "w{rng.below(word_count)}")
      + List.filled_by(rng.below(2) * rng.below(70), _ => "other{rng.below(200)}")
    lines.push("{at}: {["tin", "zinc", "tin zinc"][rng.below(3)]} {items.join(" ")}")
  }

  prose = List.filled_by(word_count, at => "w{at}").join(" ")
  lines.append(List.filled_by(250, at => "prose {at}: {prose} the"))
  roster =
    seeded(lines.join("\n"), Request { ..metals("tin zinc"), options: Options { strictness: 0 } })
  survey = Survey.of(roster, metal)
  one_by_one = Scorer { ..survey.scorer, common_scores: Map() }
  expect survey.scorer.common_scores.has(item_id(roster.incidence, "w0"))
  for item, _ in survey.candidates {
    expect survey.scorer.score(roster, item) == one_by_one.score(roster, item)
  }
}

test "an item fits exactly when its score reaches the bar, however many contexts it's in" {
  elsewhere = List.filled_by(each(0..12), at => "\nother {at}: iron word{at}").join("")
  options = Options { strictness: each(40, 100) }
  roster = seeded("a: tin zinc iron\nb: tin zinc iron" + elsewhere, Request {
    ..metals("tin zinc"),
    options,
  })

  (survey, iron) = (Survey.of(roster, metal), item_id(roster.incidence, "iron"))
  expect (survey.scorer.fit(roster, iron) is none)
    == (survey.scorer.score(roster, iron) < survey.scorer.bar)
}
