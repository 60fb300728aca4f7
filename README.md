# kindred
kindred is a Stet package that grows a few seed items into the category they suggest. Given copper,
zinc and tin, and some lists of words, it proposes more metals and stops before it reaches the
colors. It's for programs that build vocabularies, and it says what each proposal rests on.

## Growing two rivals
In an empty folder, start a project with `stet new . tool empty`, and add the package to it with
`stet add PATH/TO/THIS/FOLDER words/kindred`. Save this program as src/main.stet, and run it with
`stet run src/main.stet`.

```stet
import words/kindred { Category, Context, Corpus, Request, expand }

fn main() {
  corpus = Corpus.of([
    Context { name: "coins", items: ["copper", "zinc", "nickel", "gold"] },
    Context { name: "alloys", items: ["copper", "tin", "nickel", "iron", "gold"] },
    Context { name: "cans", items: ["zinc", "tin", "iron"] },
    Context { name: "solder", items: ["copper", "tin", "lead"] },
    Context { name: "flags", items: ["red", "blue", "green", "gold"] },
    Context { name: "crayons", items: ["red", "blue", "green", "gold", "copper"] },
  ])

  expansion = expand(corpus, Request {
    categories: [
      Category { name: "metals", seeds: ["copper", "zinc", "tin"] },
      Category { name: "colors", seeds: ["red", "blue"] },
    ],
    exclusive: [["metals", "colors"]],
  })

  for outcome in expansion.categories {
    Console.print("{outcome.name}: {outcome.items().join(", ")}")
  }

  for contest in expansion.contested { Console.print("set aside: {contest.item}") }
}
```
```text
metals: iron, nickel
colors: green
set aside: gold
```

A *context* is a list, or anywhere else that items appear together, and a *corpus* is all of your
contexts. Categories that are named in the same `exclusive` group are *rivals*, and never share an
item. Here both of them want gold, so it's *contested*, and is set aside for you to decide. A
category's *members* are its seeds, the items that you accept into it and its *additions*.

The package uses no ports. Your first `stet release` takes a few minutes, as it proves the package's
claims again. demo/main.stet is a longer example, which `stet run demo/main.stet` runs from this
folder. Before you use your own lists, read "Limits on the data" below.

## The calls
| Making a corpus | What it does |
|-|-|
| `Corpus.of(contexts)`, `Corpus.of_pairs(pairs)` | It indexes lists, or (item, context) pairs, for any number of requests. |
| `corpus.has_item(item)` | It says whether an item is known, as every seed and accepted item has to be. |

| Growing categories | What it does |
|-|-|
| `expand(corpus, request)` | It grows the categories, and returns an *expansion*. A request has `categories`, and may have `exclusive` groups, `bans`, `acceptances`, the names of `finished` categories and `options`. A mistake in it, such as a misspelled name, fails with a `Problem`. |
| `expansion.categories`, `expansion.category(name)` | They give each category's `accepted` items, its ranked `additions`, with their rounds, scores and supporting contexts, and its reason to `stop`. |
| `expansion.contested` | It lists the items that were set aside, with each side's contexts. |

| Asking why | What it does |
|-|-|
| `expansion.trace(category, item)` | It returns the steps from an addition back to a seed or an accepted item. |
| `expansion.why_not(category, item)` | It returns an `Answer`, with the `verdict` on any item and the `evidence` for it. |
| `expansion.near_misses(category, at_most)` | It returns the answers for the best items that the category left out. |

| Deciding | What it does |
|-|-|
| `expansion.reject(category, item)`, `expansion.with_bans(bans)` | They return the expansion without an item, or several. Each runs the rounds again, once. |
| `expansion.accept(category, item)`, `expansion.with_decisions(acceptances, bans)` | They return the expansion with an item accepted, or with many accepted and banned. Each runs the rounds again, once. |

| Finishing and saving | What it does |
|-|-|
| `expansion.finish(category)`, `expansion.reopen(category)` | They return the expansion with a category kept as it is, or free to grow again. Each runs the rounds again, once at most. |
| `expansion.request` | It's the request, with just the decisions that still stand. Save it to save a review. |

request.stet describes a request and its options, report.stet the results, and review.stet the
answers. Each option's type has a range, and building `Options` with a number outside it panics, as
does a negative `at_most`. So check one that comes from a user first, as in `Percent.of(n)`.

## Reviewing and finishing
This program grows the same two rivals. It then asks what was left out, makes some decisions and
finishes a category.

```stet
import words/kindred { Category, Context, Corpus, Request, expand }

fn main() {
  corpus = Corpus.of([
    Context { name: "coins", items: ["copper", "zinc", "nickel", "gold"] },
    Context { name: "alloys", items: ["copper", "tin", "nickel", "iron", "gold"] },
    Context { name: "cans", items: ["zinc", "tin", "iron"] },
    Context { name: "solder", items: ["copper", "tin", "lead"] },
    Context { name: "flags", items: ["red", "blue", "green", "gold"] },
    Context { name: "crayons", items: ["red", "blue", "green", "gold", "copper"] },
  ])

  expansion = expand(corpus, Request {
    categories: [
      Category { name: "metals", seeds: ["copper", "zinc", "tin"] },
      Category { name: "colors", seeds: ["red", "blue"] },
    ],
    exclusive: [["metals", "colors"]],
  })

  // See what was left out, and why.
  for answer in expansion.near_misses("metals", 10) {
    Console.print("near miss: {answer.item}. {answer.verdict}")
  }

  Console.print("why not green? {expansion.why_not("metals", "green").verdict}")

  // Each decision returns a new expansion.
  corrected = expansion.reject("metals", "nickel")
  Console.print("without nickel: {corrected.category("metals").items().join(", ")}")
  reviewed = expansion.accept("metals", "lead").accept("metals", "gold")
  for outcome in reviewed.categories {
    Console.print("{outcome.name}: accepted {outcome.accepted}, added {outcome.items()}")
  }

  // Finish the colors first, and the same decisions leave them as they were.
  finished = expansion.finish("colors")
  colors = finished.accept("metals", "lead").accept("metals", "gold").category("colors")
  Console.print("colors: accepted {colors.accepted} ({colors.stop.name})")
}
```
```text
near miss: lead. Too few of the category's picked contexts list it.
near miss: gold. It was set aside, as the category or a rival contested it.
why not green? It's held by "colors".
without nickel: iron
metals: accepted ["gold", "lead"], added ["iron", "nickel"]
colors: accepted [], added []
colors: accepted ["green"] (finished)
```

### What was left out
`why_not` gives the first verdict that applies, as judged in the round that would come next. Each
prints as a sentence. "How it chooses", below, explains picked contexts, scores, the bar and bids.

| `verdict` | The item |
|-|-|
| `unknown` | Isn't in the corpus |
| `member` | Is a seed, accepted or added |
| `banned` | Is banned from this category, or from all |
| `held(rivals)` | Is in those rivals |
| `set_aside` | Was contested by this category or a rival |
| `too_little_support` | Is in fewer than `min_support` picked contexts, perhaps none |
| `poor_fit` | Scores under the bar |
| `outvoted(rivals)` | Has bids from those rivals, each with the winning ratio over this category's |
| `finished` | Has a bid that stands, but the category is finished |
| `full` | Has a bid that stands, but the category has `max_additions` |
| `out_of_rounds` | Has a bid that stands, but `max_rounds` ended the run |

Rivals are in order of name. From `held` on, the `evidence` has that round's `score` and `bar`, and
the picked contexts that list the item, as `support`. The *near misses* are the items that a picked
context lists, and whose verdict is `set_aside` or later. The best score is first, with ties by
name.

### Accepting and rejecting
Rejecting an item bans it from that category, as if it had been banned from the start.

An accepted item acts just as a seed would have, from the start. It needs no support, keeps rivals
off and doesn't count toward `max_additions`. But unlike a seed, a decision can be overruled by a
later call:
- Accepting lifts that category's own ban of the item, and takes back any unfinished rival's
  acceptance.
- Rejecting or banning takes back its acceptance by each category that the ban covers.

You can't accept an unknown item, a rival's seed or an item that's banned from all categories. Nor
can one call or request both accept and ban an item for a category, or accept it for two rivals.

**Accepting can change other additions, even another category's.** In the example, once gold is a
metal, the crayons list as many metals as colors. So the colors no longer pick that list, and lose
green. Look at every category again after a decision, or finish each one as you go.

### Finishing a category
`finish` turns a category's additions into accepted items, and it adds nothing more. From then on,
its items change only when you accept one into it or reject one from it, and it stays finished.
- A ban from all categories rejects an item from the finished ones too.
- Accepting one of its items into a rival is refused, as `accepted_by_rivals`. To move the item,
  reject it from the finished category first, or in the same `with_decisions`.
- It goes on bidding against its rivals, as a full one does. **Finishing can change other
  categories' additions,** just as accepting can.

`reopen` lets it grow again, and its accepted items stay accepted. Finishing a finished category
changes nothing, and nor does reopening one that isn't finished.

A request's `finished` names these categories, so a saved review remembers them. Each has just its
seeds and the items that the request accepts into it.

## How it chooses
An item's *company* in a context is the share of the context's other items that are members of the
category. In each round, all categories take these steps at once:

1. **Set a bar,** at 40% of the members' own average company (`strictness`).
2. **Pick contexts.** A context is picked if the company that it offers reaches the bar, it lists
   more members than items that rivals hold, and it lists at most half of each rival's members. So a
   rival with one member rules out every context that lists that member. A context also has to list
   2 members (`min_members`), but that's lowered as far as it takes to pick enough contexts for a
   bid. One that isn't picked still counts in the bar and in scores. A small category has rules of
   its own, which are below.
3. **Score** each item that 2 picked contexts list (`min_support`), unless it's banned, a rival
   holds it, or the category or a rival has contested it. Its score is its total company in all of
   its contexts, divided by one more than the number of those contexts. A word such as "etc", which
   is everywhere, scores badly.
4. **Bid** for those whose scores reach the bar. The others are scored again in later rounds.
5. **Settle with rivals.** A bid is dropped if a rival's has 3 times as many contexts
   (`winning_ratio`). If rivals' bids still stand, the item is contested, and set aside for good.
6. **Admit** the items that were won, the best first and ties by name, until the category has grown
   by 50% (`growth_percent`, rounded up) or has `max_additions`. A finished category admits none.

Scores, specificities and the bar are rounded down to nine places, once they've been worked out.

A category is *small* in a round that it begins with three members or fewer. A context is *usable*
if it meets step 2's conditions, apart from `min_members`. Some contexts *support* an item if
`min_support` of them list it, and it's neither a member nor banned from the category, whatever it
scores and whoever holds or contests it.
- A small category first finds the least length at which its usable contexts of that many items or
  fewer support some item. It picks no context with over ten times that many items. If there's no
  such length, this rules out nothing.
- Among the contexts that are left, it lowers `min_members` just as far as it takes for those that
  it picks to support some item. If nothing does that, it's lowered to 1.

It ends when a round would change nothing, or after `max_rounds`. Each category's `stop` is then the
first of these that applies:

| `stop` | What was left |
|-|-|
| `finished` | Anything or nothing, as the category is finished |
| `addition_limit`, `round_limit` | An item that the next round would have admitted, but for that limit |
| `poor_fit` | An item that it would have bid for, but for its score |
| `rivals` | An item that a rival outvoted it for, or one with enough support and any score that a rival holds or is in a contest over |
| `too_little_support` | An item that too few picked contexts list |
| `exhausted` | Nothing but members and banned items, in the picked contexts |
| `no_specific_contexts` | No context that could be picked |

## Limits on the data
Whether the additions are what you meant depends on your data. A category *drifts* when it grows
into items of another kind.

**Names**
- **Names are compared exactly,** so fold case first if you need to. A misspelled seed or accepted
  item is refused, but rejecting "Nickel" succeeds and leaves nickel in.
- **Lists with the same name are merged into one.** Two unrelated lists that are both named "See
  also" put all of their items side by side, so give each list a name of its own.
- **Long context names multiply memory,** since each addition has a copy of the name of every
  context that supports it. Three lists of 10,000 words took 2.5 GB when each was named by its own
  text, and 15 MB with short names.

**Drift**
- **A category with no rival can drift through lists of everything,** since nothing says where
  they divide. Given two lists of five metals, two of five colors and three of all ten, copper, zinc
  and tin alone grow into every color. Name the colors as a rival, drop those lists, or raise
  `strictness`, which also finds fewer of the right items.
- **A rival doesn't stop drift through lists that have half of its members or fewer.** Take six
  lists of five metals and four colors, which have red but not blue. If the colors' seeds are red
  and blue, the metals take green, pink and brown. With green as a third seed, they take no color.
- **Whole lines of text can drift very far as contexts,** even with rivals, and short phrases do
  better. In lines of source code, sin, cos and tan grew by 117,523 words. In phrases such as
  "a _ c", they grew by 605.
- **The rules for small categories are guesses.** One seed still contests more than three do, and
  one rare seed in sparse, noisy lists can drift. So can a category that's still small once it has
  added an item with two meanings. Give more seeds where you can.

**Stopping early**
- **One short list can stop a category.** Given five lists of the same 50 metals, copper, zinc and
  tin grow into all of them. Add the list "copper zinc", and they stop at once as `exhausted`, with
  no near misses. The short list lifts the bar over what the long ones offer, and nothing shows
  that those aren't lists of everything. Lower `strictness`: at 20, all 47 are added again.
- **In sparse lists, a category can stop as soon as it has four members.** `min_members: 1` avoids
  that. But if the lists are also noisy, it lets the category drift.

**Bans**
- **No call lifts a ban from all categories,** and accepting the item is refused. To get it back,
  edit the request and call `expand` again, or keep the earlier expansion.

## Speed
An expansion keeps what it saw in its last round, so a question runs no round. Beside a run of 1 s,
a thousand calls of `why_not` take 4 ms. `near_misses` scores everything that the picked contexts
list, however few you ask for, which there takes about 1 ms a category.

On one core, 200 rival categories grow to about 500 items each in 6 s, from 4 million appearances
that take 1 s to index. Rivals take about as long in pairs as in groups: 550 categories take 3.5 s
either way, as 150,475 pairs or as 52 groups. Four things cost more than their size suggests:
- **Many rounds.** Each round looks at all of every category again, even one that has stopped or is
  finished. Data that yields one item a round takes 5 s for 8,000 rounds, and 200 such rounds beside
  50 large categories take 15 s. `max_rounds` bounds that.
- **An item that thousands of categories want.** Each one that has rivals checks everyone who holds
  or contested it. 1,600 teams of four that want each other's seeds take about three times as long
  together as apart.
- **Hundreds of large groups that name one category.** Its groups of more than eight names are
  searched one by one.
- **Hundreds of common words.** An item under the bar is scored again in every round. Beside many
  long contexts, such words can nearly double the time, and banning them avoids that.

## What's proved, and what's only tested
It's proved, for any corpus and request, that rivals never share an item and that no category has
one that's banned from it. It's also proved that every addition traces back to a seed or an accepted
item, through contexts that really list it, and that rejecting an item gives the same result as
banning it from the start.

The proofs rule out wrong kinds of answer. They would still hold if nothing were ever added or
contested, so **which items are added or contested is only tested.** So are the scores, the ranking
and most of the reasons for stopping. The tests compare those with a slow, exact model, on random
corpora. The full lists follow.

**Proved of an expansion:**
- No item is a member of two exclusive categories, or of one that it's banned from.
- A category's `accepted` has just the items that the request accepts into it, less its own seeds.
- A contested item is in none of its contestants, and none of their rivals. It has contestants, and
  each had a rival among them in the same round.
- Every addition has at least `min_support` different contexts. Each lists it beside a seed, an
  accepted item or an addition from an earlier round.
- Every member has a trace, and nothing else does. It leads back to a seed or an accepted item, with
  no break. Each step gives an addition, its round and one of its supporting contexts.
- No category adds more than `max_additions`, or adds anything after `max_rounds`. `addition_limit`
  is only given for a category that's full, and `round_limit` only if `max_rounds` is set.
- A request is refused exactly when it has one of the mistakes in NOTES.md, and the `Problem` names
  one that it has.
- A corpus has just the items and appearances that it was given, less the contexts with one item.
- The rounds end. That says nothing about how long they take.

**Proved of decisions,** when they're made by `with_decisions` or `reject`. `accept` and `with_bans`
just call `with_decisions`, and that they keep these rules is only tested.
- Rejecting an item gives the same expansion as banning it from the start, and is refused exactly
  when that ban would be. Your other decisions stand, so once a category is finished, rejecting an
  item doesn't take away those that it led to.
- Any decisions give the same expansion as a fresh request with just those that still stand, and are
  refused exactly when that request would be.
- A finished category stays finished. It gains just the items that you accept into it, and loses
  just those that you ban from it or from all.

**Proved of finishing and saving:**
- A category stops as `finished` exactly when it's finished, and it then has no additions.
- Finishing a category keeps its items.
- Finishing or reopening leaves other categories' decisions, and other finished categories' items,
  as they were. It's refused only for an unknown category, and doing it again changes nothing.
- An expansion's request gives that expansion again.

**Proved of `why_not` and `near_misses`:**
- `unknown`, `member`, `banned`, `held` and `set_aside` are each given exactly when they're the
  first to apply. `held` names all of the rivals that have the item.
- Any other item is `too_little_support` exactly when its answer has under `min_support` contexts.
- `outvoted` names only rivals. `finished` is only given for a finished category, and `full` for an
  unfinished one that's full. `out_of_rounds` is only given for the rest, if `max_rounds` is set.
- An answer's contexts are different, and each lists the item beside a member.
- You get no more near misses than you asked for. None is a member, banned or held by a rival.

**Proved of the steps in "How it chooses":**
- Of the usable contexts that a category finds, it picks all, or at least `min_support`. If it's
  small and they support some item, so do those that it picks. Finding them, telling which are
  usable, the limit on length and how far `min_members` is lowered are only tested.
- No context supports an addition or a contestant if, as the round began, it listed more than half
  of the members of one of that category's rivals.
- A category only bids for an item, or contests it, if its score reaches that round's bar.
- Two rivals never both win an item, and a bid is dropped exactly when a rival's has the winning
  ratio. Counting each bid's contexts is only tested.
- A later round never changes or drops an addition or a contestant. Each is reported with all of the
  contexts that were recorded for it.

**Panics.** It's proved that no lookup or sum in the package can panic, but for two checks at run
time. One is that ids and counters have room, as they do for about four billion items, contexts or
categories. The other is that, when a verdict needs a category's bid, that bid was really made.
Running out of memory is also a panic, and so is an option or an `at_most` that's out of range. The
proofs trust what Stet's own library says of itself.

**Only tested.** These are compared with a slow, exact model on random corpora:
- Which contexts are picked, which bids are made, and what's admitted or set aside in each round.
- Every score, bar and specificity, and the ranking.
- That the reason for stopping is the right one.
- Which contexts an answer lists, when an item is a `poor_fit` or `outvoted`, and by whom.
- Which near misses are listed, and the order of near misses, rivals and accepted items.

Random corpora also test that:
- The verdicts agree with the reason for stopping.
- An accepted item gives the same additions as a seed.
- The order of the input doesn't matter, and nor does declaring rivals in pairs or in groups.
- A category only contests what it could have taken alone, but for a small one's limit on length.
- Common words get the same scores together as one by one.

Examples test the wording of reasons, verdicts and refusals, and that an item with a thousand
supporting contexts is reported with all of them. test/large.stet checks that planted categories are
found, without drift, in noisy lists, and that rare seeds get started. It also times finishing and
reopening against one run, one seed against three, and pairs against groups.

To run the proofs and the tests, use `stet prove --thorough` and `stet test --thorough --scripts`.
Two more checks are too slow for those. slow/larger.sh runs test/large.stet at twice the size.
slow/release.sh releases four programs that import the package. Two of them are the examples above,
and it checks that they print what's shown. Run that one last, after any change.
