import ./request { Options, Request }
import ./samples { category, incidence_of, words }

// Returns what becomes of bids by a, b and c with these amounts of support.
fn verdicts(groups: [Str], supports: [Size], options: Options = Options {}) -> Text {
  categories = ["a", "b", "c"].map(name => category(name, name))

  // Groups of one make no rivals, but the groups that overlap them are kept as pairs.
  exclusive = words(each("", "a b c")).map(name => words(name)) + groups.map(words)
  request = Request { categories, exclusive, options }
  bids = List.filled_by(supports.size, i => Bid { category: CategoryId(i), support: supports[i] })
  ruling = judge(Plan(incidence_of("all: a b c"), request), bids)

  bids
    .map(bid => {
      if ruling.unopposed.has(bid) {
        "won"
      } else if ruling.contested.has(bid) {
        "tied"
      } else {
        "lost"
      }
    })
    .join(" ")
}

test "rivals contest an item unless one has three times the other's support" {
  expect verdicts(["a b"], [2]) == "won"
  expect verdicts(["a b"], [2, 2]) == "tied tied"
  expect verdicts(["a b"], [5, 2]) == "tied tied"
  expect verdicts(["a b"], [6, 2]) == "won lost"
  expect verdicts(["a b"], [2, 6]) == "lost won"
}

test "with no winning ratio, any rival's bid is a contest" {
  expect verdicts(["a b"], [1000, 2], Options { winning_ratio: none }) == "tied tied"
}

test "a category that's no rival is left out of a contest" {
  expect verdicts([], [2, 2, 9]) == "won won won"
  expect verdicts(["a b"], [2, 2, 9]) == "tied tied won"
}

test "a bid that was outvoted contests nothing" {
  expect verdicts(["a b c"], [9, 8, 2]) == "tied tied lost"
  expect verdicts(["a b", "b c"], [2, 4, 12]) == "won lost won"
}
