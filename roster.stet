// Records who has each item, and on what evidence. Every change to a category goes through this
// module, so its claims hold however the candidates were chosen.

import ./incidence { ContextId, Incidence, ItemId }
import ./plan { CategoryId, Plan }

part proofs/roster

// A Map, which holds the members, has room for no more.
pub type MemberCount = Int where 0 <= it <= 1 << 32

// A context that listed `members` of a category's members as a round began. `via` was the first of
// those to join. An item's *support* is the overlaps of the picked contexts that list it.
pub data Overlap { context: ContextId, members: MemberCount, via: ItemId }

// A seed is in round 0, and has no score or support. Here an accepted item counts as a seed.
pub data Member { round: Size, score: Int = 0, support: List<Overlap> = [] }

// One side of a contest.
pub data Contestant { category: CategoryId, round: Size, support: List<Overlap> }

pub type Roster {
  pub readonly incidence: Frozen<Incidence>,
  pub readonly plan: Plan,
  // Each category's members, in the order in which they joined.
  pub readonly members: SideTable<CategoryId, Map<ItemId, Member>>,
  // The items that were set aside, and who wanted them.
  pub readonly contests: Map<ItemId, List<Contestant>>,
  // The categories that have each item.
  holders: Map<ItemId, List<CategoryId>>,
}
  claim @members.items.size == @plan.categories.size
  claim every category: CategoryId, item: ItemId {
    @has(category, item) == (@holders.get(item) is some(holders) and holders.has(category))
  }
  claim every _, holders in @holders { holders.all_distinct(holder => holder) }
  claim every item, sides in @contests {
    Int(item) < @incidence.items.size
      and every side in sides { Int(side.category) < @plan.categories.size }
  }
  claim every category: CategoryId, item: ItemId {
    if @has(category, item) { Int(item) < @incidence.items.size }
  }

  // No item is in two rival categories.
  claim every a: CategoryId, b: CategoryId, item: ItemId {
    if @has(a, item) and @has(b, item) { not @plan.opposes(a, b) }
  }

  // No category has an item that's banned from it.
  claim every category: CategoryId, item: ItemId {
    if @has(category, item) { not @plan.bars(category, item) }
  }

  // An item that was set aside is in none of the contestants, and none of their rivals.
  claim every category: CategoryId, item: ItemId {
    if @has(category, item) and @contests.get(item) is some(sides) {
      every side in sides {
        side.category != category and not @plan.opposes(category, side.category)
      }
    }
  }

  // Each side of a contest has enough contexts that list the item beside its members.
  claim every item: ItemId, side: Contestant {
    if @has_side(item, side) { @is_backed(item, side) }
  }

  // It takes rivals to set an item aside.
  claim every _, sides in @contests { @is_dispute(sides) }

  // Every member is a seed, or has enough different contexts that list it beside earlier members.
  claim every category: CategoryId, item: ItemId {
    if @has(category, item) { @traces_back(category, item, @members[category][item]) }
  }

  // Nothing is ever taken back: not a member, its evidence, or a side of a contest.
  claim every method { @extends(old self) }

pub spec fn Roster.extends(self, earlier: Roster) -> Bool {
  identical(@incidence, earlier.incidence)
    and identical(@plan, earlier.plan)
    and every category: CategoryId, item: ItemId {
      if earlier.has(category, item) {
        @has(category, item) and @members[category][item] == earlier.members[category][item]
      }
    }
    and every item: ItemId, side: Contestant {
      if earlier.has_side(item, side) { @has_side(item, side) }
    }
}

// Whether every member joined before a round.
pub spec fn Roster.is_before(self, round: Int) -> Bool {
  every category: CategoryId, item: ItemId {
    if @has(category, item) { @members[category][item].round < round }
  }
}

pub spec fn Roster.addition_count(self, category: CategoryId) -> Int {
  members = @members.get(category) else return 0
  members.entry_list().count(entry => entry.value.round > 0)
}

// Whether each category has all of its seeds, and no more additions than `max_additions`. One
// that's finished has none.
pub spec fn Roster.is_within_limit(self) -> Bool {
  every id, category in @plan.categories {
    added = @addition_count(CategoryId(id))
    @members.items[id].size == category.seeds.size + added
      and (if @plan.options.max_additions is some(limit) { added <= limit } else { true })
      and (added == 0 or not @plan.finished.has(CategoryId(id)))
  }
}

pub spec fn Roster.has_side(self, item: ItemId, side: Contestant) -> Bool {
  @contests.get(item) is some(sides) and sides.has(side)
}

pub spec fn Roster.has(self, category: CategoryId, item: ItemId) -> Bool {
  @members.get(category) is some(members) and members.has(item)
}

// Whether an item could join a category without breaking a rule.
pub spec fn Roster.is_free(self, category: CategoryId, item: ItemId) -> Bool {
  Int(category) < @plan.categories.size
    and Int(item) < @incidence.items.size
    and not @plan.bars(category, item)
    and every other: CategoryId {
      if @has(other, item) { not @plan.excludes(category, other) }
    }
    and every side: Contestant {
      if @has_side(item, side) { not @plan.excludes(category, side.category) }
    }
}

pub spec fn Roster.traces_back(self, category: CategoryId, item: ItemId, member: Member) -> Bool {
  if member.round == 0 { return @plan.categories[category].seeds.has(item) }

  member.support.size >= @plan.options.min_support
    and member.support.all_distinct(support => support.context)
    and every support in member.support {
      @has(category, support.via)
        and @members[category][support.via].round < member.round
        and @incidence.appears(item, support.context)
        and @incidence.appears(support.via, support.context)
    }
}

pub spec fn Roster.is_backed(self, item: ItemId, side: Contestant) -> Bool {
  side.support.size >= @plan.options.min_support and every support in side.support {
    @has(side.category, support.via)
      and @incidence.appears(item, support.context)
      and @incidence.appears(support.via, support.context)
  }
}

// Whether there are sides, and each had a rival among them in its round.
pub spec fn Roster.is_dispute(self, sides: [Contestant]) -> Bool {
  not sides.is_empty() and every side in sides {
    any other in sides {
      other.round == side.round and @plan.opposes(side.category, other.category)
    }
  }
}

// Whether a context lists at most half of the members of each of a category's rivals.
pub spec fn Roster.spares_rivals(self, category: CategoryId, context: ContextId) -> Bool {
  Int(context) < @incidence.contexts.size and every rival, members in @members.items {
    if @plan.opposes(category, CategoryId(rival)) {
      @incidence.contexts[context].items.count(item => members.has(item)) * 2 <= members.size
    }
  }
}

// Whether that was so, in an earlier roster, of every context that has since supported an addition
// or a side of a contest.
pub spec fn Roster.has_spared_rivals_since(self, earlier: Roster) -> Bool {
  every category: CategoryId, item: ItemId {
    if @has(category, item) and not earlier.has(category, item) {
      every each in @members[category][item].support {
        earlier.spares_rivals(category, each.context)
      }
    }
  }
    and every item: ItemId, side: Contestant {
      if @has_side(item, side) and not earlier.has_side(item, side) {
        every each in side.support { earlier.spares_rivals(side.category, each.context) }
      }
    }
}

pub fn Roster.new(take incidence: Frozen<Incidence>, take plan: Plan) -> Roster {
  members = SideTable<CategoryId, Map<ItemId, Member>>.filled(plan.categories, Map())
  Roster { incidence, plan, members, contests: Map(), holders: Map() }
}

// Returns a roster in which each category has just its seeds.
pub fn Roster.of_seeds(take incidence: Frozen<Incidence>, plan: Plan) -> Roster {
  proved require plan.has_fair_seeds(incidence)
  claim identical(result.incidence, old incidence) and identical(result.plan, plan)
  claim result.is_before(1) and result.is_within_limit()
  claim every id, category in plan.categories {
    every seed in category.seeds { result.has(CategoryId(id), seed) }
  }

  var roster = Roster(incidence, plan)
  for id: CategoryId, category in plan.categories {
    for at, seed in category.seeds {
      invariant every other, members in roster.members.items {
        roster.addition_count(CategoryId(other)) == 0
          and members.size
            == if other < Int(id) {
              plan.categories[other].seeds.size
            } else if other == Int(id) {
              at
            } else {
              0
            }
      }

      invariant every other: CategoryId, item: ItemId {
        roster.has(other, item)
          == ((other < id and plan.categories[other].seeds.has(item))
            or (other == id and category.seeds[..at].has(item)))
      }

      roster.admit(id, seed, Member { round: 0 })
    }
  }

  roster
}

pub fn Roster.is_held_by_rival(self, category: CategoryId, item: ItemId) -> Bool {
  require Int(category) < @plan.categories.size
  claim result == any other: CategoryId { @has(other, item) and @plan.opposes(category, other) }

  // A category with no rivals may share its items with any number of others.
  if not @plan.may_have_rivals(category) { return false }
  @holders.get(item) is some(holders) and holders.any(other => @plan.are_rivals(category, other))
}

pub fn Roster.rivals_holding(self, category: CategoryId, item: ItemId) -> List<CategoryId> {
  require Int(category) < @plan.categories.size
  claim every other: CategoryId {
    result.has(other) == (@has(other, item) and @plan.opposes(category, other))
  }

  holders = @holders.get(item) else return []
  holders.filter(other => @plan.are_rivals(category, other))
}

// Whether a context lists more than half of the members of any one of a category's rivals.
pub fn Roster.lists_most_of_a_rival(self, category: CategoryId, context: ContextId) -> Bool {
  require Int(category) < @plan.categories.size and Int(context) < @incidence.contexts.size
  claim result == not @spares_rivals(category, context)

  if not @plan.may_have_rivals(category) { return false }

  var listed = Map<CategoryId, Int>()
  items = @incidence.contexts[context].items
  for at, item in items {
    invariant every rival, count in listed { @plan.opposes(category, rival) and count <= at }
    invariant every rival, members in @members.items {
      if @plan.opposes(category, CategoryId(rival)) {
        (listed.get(CategoryId(rival)) else 0) == items[..at].count(each => members.has(each))
      }
    }

    spec before = listed
    holders = @holders.get(item) else continue
    for done, holder in holders {
      invariant every rival, count in listed { @plan.opposes(category, rival) and count <= at + 1 }
      invariant every rival: CategoryId {
        if @plan.opposes(category, rival) {
          (listed.get(rival) else 0)
            == (before.get(rival) else 0) + if holders[..done].has(rival) { 1 } else { 0 }
        }
      }

      prove @has(holder, item)
      if @plan.are_rivals(category, holder) { listed.increment(holder) }
    }
  }

  listed.any((rival, count) => count * 2 > @members[rival].size)
}

// Whether an item is free to join a category.
pub fn Roster.is_open(self, category: CategoryId, item: ItemId) -> Bool {
  require Int(category) < @plan.categories.size
  claim if Int(item) < @incidence.items.size { result == @is_free(category, item) }

  if @plan.is_banned(category, item) or @members[category].has(item) { return false }
  if @is_held_by_rival(category, item) { return false }

  // A contest closes an item to the contestants' rivals too, or a weaker one could take it later.
  contestants = @contests.get(item) else return true
  not contestants.any(
    side => side.category == category or @plan.are_rivals(category, side.category)
  )
}

pub fn Roster.admit(edit self, category: CategoryId, item: ItemId, take member: Member) {
  proved require @is_free(category, item) and @traces_back(category, item, member)
  claim @has(category, item) and @members[category][item] == old member
  claim every other: CategoryId, each: ItemId {
    @has(other, each) == ((old self).has(other, each) or (other == category and each == item))
  }

  claim identical(@contests, old @contests)
  claim every other: CategoryId {
    @addition_count(other)
      == (old self).addition_count(other)
        + if other == category and old member.round > 0 { 1 } else { 0 }
  }

  claim every id, members in @members.items {
    members.size == (old @members).items[id].size + if id == Int(category) { 1 } else { 0 }
  }

  claim every other: CategoryId, each: ItemId {
    @is_free(other, each)
      == ((old self).is_free(other, each)
        and not (each == item and @plan.excludes(other, category)))
  }

  @members[category][item] = member
  @holders.get_or_insert(item, []).push(category)
}

pub fn Roster.set_aside(edit self, item: ItemId, take contestants: List<Contestant>) {
  proved require @is_dispute(contestants)
  proved require every side in contestants {
    @is_free(side.category, item) and @is_backed(item, side)
  }

  claim every each: ItemId, side: Contestant {
    @has_side(each, side)
      == ((old self).has_side(each, side) or (each == item and (old contestants).has(side)))
  }

  claim identical(@members, old @members)
  claim every other: CategoryId, each: ItemId {
    @is_free(other, each)
      == ((old self).is_free(other, each)
        and not (each == item
          and any side in old contestants { @plan.excludes(other, side.category) }))
  }

  @contests.get_or_insert(item, []).append(contestants)
}

// Returns the members that lead from a member back to a seed, by way of each one's best context.
pub fn Roster.lineage(self, category: CategoryId, item: ItemId) -> List<ItemId> {
  require @members[category].has(item)
  claim terminates
  claim result.first() == item
    and result.last() is some(seed)
    and @plan.categories[category].seeds.has(seed)
  claim every step in 1..result.size { @leads_to(category, result[step - 1], result[step]) }

  var lineage: List<ItemId> = [item], last = item
  while @members[category][last].round > 0 {
    invariant lineage.last() == last and @has(category, last)

    decreases @members[category][last].round

    last = @members[category][last].support[0].via
    lineage.push(last)
  }

  lineage
}

pub spec fn Roster.leads_to(self, category: CategoryId, item: ItemId, via: ItemId) -> Bool {
  @has(category, item)
    and @members[category][item].round > 0
    and @members[category][item].support.first() is some(best)
    and best.via == via
}
