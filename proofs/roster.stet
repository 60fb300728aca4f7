// Counts the ways in which a roster could still change, which is what brings the rounds to an end.

part of roster

// The number of pairs of a category and an item that's free to join it.
pub spec fn Roster.free_pairs(self) -> Int {
  claim result >= 0

  @free_pairs_below(@plan.categories.size)
}

spec fn Roster.free_pairs_below(self, categories: Int) -> Int {
  claim result >= 0

  if not 0 < categories <= @plan.categories.size { return 0 }
  @free_pairs_below(categories - 1)
    + @free_items_below(CategoryId(categories - 1), @incidence.items.size)
}

spec fn Roster.free_items_below(self, category: CategoryId, items: Int) -> Int {
  claim result >= 0

  if not 0 < items <= @incidence.items.size { return 0 }
  @free_items_below(category, items - 1) + if @is_free(category, ItemId(items - 1)) { 1 } else { 0 }
}

// Whether an item that was free to join some category no longer is.
pub spec fn Roster.has_closed_a_pair(self, earlier: Roster) -> Bool {
  any category: CategoryId, item: ItemId {
    earlier.is_free(category, item) and not @is_free(category, item)
  }
}

pub proof fn closing_leaves_fewer(now: Roster, earlier: Roster) {
  require now.extends(earlier), now.has_closed_a_pair(earlier)
  claim now.free_pairs() < earlier.free_pairs()

  fewer_pairs(now, earlier, now.plan.categories.size)
}

proof fn fewer_pairs(now: Roster, earlier: Roster, categories: Int) {
  require now.extends(earlier), 0 <= categories <= now.plan.categories.size
  claim now.free_pairs_below(categories) <= earlier.free_pairs_below(categories)
  claim every category: CategoryId, item: ItemId {
    if Int(category) < categories
        and earlier.is_free(category, item)
        and not now.is_free(category, item) {
      now.free_pairs_below(categories) < earlier.free_pairs_below(categories)
    }
  }

  if categories > 0 {
    fewer_pairs(now, earlier, categories - 1)
    fewer_items(now, earlier, CategoryId(categories - 1), now.incidence.items.size)
  }
}

proof fn fewer_items(now: Roster, earlier: Roster, category: CategoryId, items: Int) {
  require now.extends(earlier), 0 <= items <= now.incidence.items.size
  claim now.free_items_below(category, items) <= earlier.free_items_below(category, items)
  claim every item: ItemId {
    if Int(item) < items and earlier.is_free(category, item) and not now.is_free(category, item) {
      now.free_items_below(category, items) < earlier.free_items_below(category, items)
    }
  }

  if items > 0 {
    fewer_items(now, earlier, category, items - 1)
    prove if now.is_free(category, ItemId(items - 1)) {
      earlier.is_free(category, ItemId(items - 1))
    }
  }
}
