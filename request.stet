// What a caller asks for, and the ways in which that can be refused.

pub data Category { name: Text, seeds: List<Text> }

// Keeps an item out of one category, or out of all of them if `category` is none.
pub data Ban { item: Text, category: Text? = none }

// Puts an item in a category from the start, as a seed would. But a later decision can overrule it.
pub data Acceptance { item: Text, category: Text }

pub type Positive = Int where it >= 1
pub type Several = Int where it >= 2
pub type Percent = Int where 0 <= it <= 100

pub data Options {
  // How many of the picked contexts have to list an item before it can be added.
  min_support: Several = 2,
  // How many members a context has to list to be picked. It's lowered as far as it takes to pick
  // `min_support` contexts, as with a single seed, or seeds that seldom meet. A category with three
  // members or fewer lowers it until they support some item.
  min_members: Positive = 2,
  // Sets the bar that contexts and items have to reach, as a percentage of how closely the
  // category's own members keep together. Raise it to stop sooner, and lower it to find more.
  strictness: Percent = 40,
  // A category outvotes a rival for an item if it has this many times the supporting contexts. With
  // none, every item that two rivals bid for is contested.
  winning_ratio: Several? = 3,
  // The most that a category may grow in one round, as a percentage of its size, rounded up. So it
  // starts cautiously, while one mistake could still mislead it.
  growth_percent: Positive = 50,
  // The most that each category may add. One that's full still keeps its rivals from its items.
  max_additions: Size? = none,
  max_rounds: Size? = none,
}

pub data Request {
  categories: List<Category>,
  // Groups of category names. Two categories in the same group are rivals, and share no item.
  exclusive: List<List<Text>> = [],
  bans: List<Ban> = [],
  acceptances: List<Acceptance> = [],
  // The names of the categories that add nothing. They still bid against their rivals.
  finished: List<Text> = [],
  options: Options = Options {},
}

// The claims read a request through these, which only look at its names.
pub spec fn Request.has_category(self, name: Str) -> Bool {
  any category in @categories { category.name == name }
}

pub spec fn Request.has_seed(self, name: Str, item: Str) -> Bool {
  any category in @categories { category.name == name and category.seeds.has(item) }
}

pub spec fn Request.has_accepted(self, name: Str, item: Str) -> Bool {
  any acceptance in @acceptances { acceptance.category == name and acceptance.item == item }
}

// Whether an item is in a category before the first round.
pub spec fn Request.starts_with(self, name: Str, item: Str) -> Bool {
  @has_seed(name, item) or @has_accepted(name, item)
}

pub spec fn Request.are_rivals(self, a: Str, b: Str) -> Bool {
  a != b and any group in @exclusive { group.has(a) and group.has(b) }
}

pub spec fn Request.is_banned(self, category: Str, item: Str) -> Bool {
  any ban in @bans { ban.covers(category, item) }
}

pub spec fn Ban.covers(self, category: Str, item: Str) -> Bool {
  @item == item and (@category is none or (@category is some(name) and name == category))
}

pub data Seed { category: Text, item: Text }
pub data SharedSeed { item: Text, category: Text, rival: Text }

// An item that was accepted into `category`, and that `rival` also starts with.
pub data Clash { item: Text, category: Text, rival: Text }

pub type Problem =
  | repeated_category(Text)
  | unknown_category(Text)
  | no_seeds(Text)
  | unknown_seed(Seed)
  | banned_seed(Seed)
  | shared_seed(SharedSeed)
  | accepted_unknown(Acceptance)
  | accepted_and_banned(Acceptance)
  | accepted_and_banned_from_all(Acceptance)
  | accepted_rivals_seed(Clash)
  | accepted_by_rivals(Clash)

Problem is Shown {
  fn text(self) -> Text {
    match self {
      :repeated_category(name) => "two categories are named \"{name}\""
      :unknown_category(name) => "no category is named \"{name}\""
      :no_seeds(name) => "\"{name}\" has no seeds"
      :unknown_seed(seed) => "\"{seed.item}\", a seed of \"{seed.category}\", isn't in the corpus"
      :banned_seed(seed) =>
        "\"{seed.item}\" is a seed of \"{seed.category}\", so it can't be banned"
      :shared_seed(seed) =>
        "\"{seed.item}\" is a seed of both \"{seed.category}\" and its rival \"{seed.rival}\""
      :accepted_unknown(each) =>
        "\"{each.item}\" isn't in the corpus, so \"{each.category}\" can't accept it"
      :accepted_and_banned(each) =>
        "\"{each.item}\" is both accepted into \"{each.category}\" and banned from it"
      :accepted_and_banned_from_all(each) =>
        "\"{each.item}\" is banned from all categories, so \"{each.category}\" can't accept it"
      :accepted_rivals_seed(each) => "\"{each.item}\" is a seed of \"{each.rival}\", so its rival \"{each.category}\" can't accept it"
      :accepted_by_rivals(each) =>
        "\"{each.item}\" is accepted into both \"{each.category}\" and its rival \"{each.rival}\""
    }
  }
}
