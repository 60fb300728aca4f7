// Records which items appear in which contexts, so that either can be looked up from the other.

// Items and contexts are numbered in the order of their names. So comparing two ids compares their
// names, and nothing that's worked out from ids depends on the order of the input.
pub type ItemId = index of Incidence.items
pub type ContextId = index of Incidence.contexts

pub data Item { name: Text, contexts: List<ContextId> }
pub data Context { name: Text, items: List<ItemId> }

pub type Incidence { pub readonly items: List<Item>, pub readonly contexts: List<Context> }
  claim @items.size <= 1 << 32 and @contexts.size <= 1 << 32

  // Names are in order, so no two ids have the same one.
  claim every b in 0..@items.size {
    every a in 0..b { @items[a].name < @items[b].name }
  }
  claim every b in 0..@contexts.size {
    every a in 0..b { @contexts[a].name < @contexts[b].name }
  }

  // Each direction lists the same appearances, and none twice.
  claim every id, context in @contexts {
    context.items.size >= 2 and every item in context.items {
      Int(item) < @items.size and @items[item].contexts.has(ContextId(id))
    }
  }
  claim every id, item in @items {
    every context in item.contexts {
      Int(context) < @contexts.size and @contexts[context].items.has(ItemId(id))
    }
  }
  claim every context in @contexts { context.items.strictly_sorted((a, b) => a < b) }
  claim every item in @items { item.contexts.strictly_sorted((a, b) => a < b) }

pub spec fn Incidence.has_item(self, name: Str) -> Bool {
  any item in @items { item.name == name }
}

pub spec fn Incidence.has_appearance(self, item: Str, context: Str) -> Bool {
  any each in @contexts {
    each.name == context and any id in each.items { @items[id].name == item }
  }
}

pub fn Incidence.find_item(self, name: Str) -> ItemId? {
  claim if result is some(id) { Int(id) < @items.size and @items[id].name == name }
  claim every id, item in @items {
    if item.name == name { result == ItemId(id) }
  }

  at = @items.partition_point(item => item.name < name)
  if at < @items.size and @items[at].name == name { ItemId(at) } else { none }
}

pub spec fn Incidence.appears(self, item: ItemId, context: ContextId) -> Bool {
  Int(context) < @contexts.size and @contexts[context].items.has(item)
}

// Searching a context for an item takes about as long as going through this many of its items.
const search_cost = 16

// Estimates how many steps `listed_among` takes for some number of items.
pub fn Incidence.cost_of_finding(self, context: ContextId, items: Size) -> Size {
  require Int(context) < @contexts.size

  min(@contexts[context].items.size, items * search_cost)
}

// Returns those of some items that a context lists.
pub fn Incidence.listed_among(self, context: ContextId, items: Set<ItemId>) -> List<ItemId> {
  require Int(context) < @contexts.size
  claim result.all_distinct(item => item)
  claim every item: ItemId {
    result.has(item) == (items.has(item) and @appears(item, context))
  }

  listed = @contexts[context].items
  if listed.size <= items.size * search_cost { return listed.filter(item => items.has(item)) }
  items.keys().filter(item => listed.get(listed.partition_point(each => each < item)) == item)
}

// Collects appearances in any order. Each context lists its items by their positions in `names`.
pub type Builder { names: Map<Text, Bool> = Map(), contexts: Map<Text, List<Int>> = Map() }
  claim every _, positions in @contexts {
    every position in positions { 0 <= position < @names.size }
  }

pub spec fn Builder.has_item(self, item: Str) -> Bool { @names.has(item) }

pub spec fn Builder.has_appearance(self, item: Str, context: Str) -> Bool {
  @contexts.get(context) is some(positions)
    and @names.position(item) is some(position)
    and positions.has(position)
}

pub fn Builder.new() -> Builder {
  claim every item: Text { not result.has_item(item) }
  claim every item: Text, context: Text { not result.has_appearance(item, context) }

  Builder {}
}

pub fn Builder.add(edit self, item: Str, context: Str) {
  claim every name: Text {
    @has_item(name) == (name == item or (old self).has_item(name))
  }

  claim every name: Text, list: Text {
    @has_appearance(name, list)
      == ((list == context and name == item) or (old self).has_appearance(name, list))
  }

  position = @names.position_or_insert(item, true)
  @contexts.get_or_insert(context, []).push(position)
}

pub fn Builder.add_all(edit self, items: [Text], context: Str) {
  claim every name: Text {
    @has_item(name) == (items.has(name) or (old self).has_item(name))
  }

  claim every name: Text, list: Text {
    @has_appearance(name, list)
      == ((list == context and items.has(name)) or (old self).has_appearance(name, list))
  }

  for item in items { @add(item, context) }
}

pub fn Builder.finish(take self) -> Incidence {
  // The index has exactly what was added, but for the contexts that have only one item.
  claim every name: Text { result.has_item(name) == (old self).has_item(name) }
  claim every item: Text, context: Text {
    if result.has_appearance(item, context) { (old self).has_appearance(item, context) }
  }

  claim every item: Text, other: Text, context: Text {
    if (old self).has_appearance(item, context)
        and (old self).has_appearance(other, context)
        and item != other {
      result.has_appearance(item, context)
    }
  }

  var (incidence, ids) = number_items(@names)
  spec numbered = incidence
  order = in_key_order(@contexts)
  for at, position in order {
    invariant incidence.items.size == numbered.items.size
    invariant every id, item in incidence.items { item.name == numbered.items[id].name }
    invariant every context in incidence.contexts {
      every item in context.items { @has_appearance(numbered.items[item].name, context.name) }
    }

    invariant every context in incidence.contexts {
      every later in at..order.size { context.name < @contexts.key_at(order[later]) }
    }

    invariant every done in order[..at] {
      found = ids_at(@contexts.value_at(done), ids)
      found.size < 2 or any context in incidence.contexts {
        context.name == @contexts.key_at(done) and context.items == found
      }
    }

    items = ids_at(@contexts.value_at(position), ids)
    prove every each in @contexts.value_at(position) {
      @has_appearance(@names.key_at(each), @contexts.key_at(position))
    }

    prove every item in items {
      @has_appearance(numbered.items[item].name, @contexts.key_at(position))
    }

    // A context with one item relates it to nothing, and would only dilute its other contexts.
    if items.size >= 2 { incidence.push_context(@contexts.key_at(position), items) }
  }

  prove every item: Text, other: Text, context: Text {
    if @has_appearance(item, context) and @has_appearance(other, context) and item != other {
      incidence.has_appearance(item, context)
    }
  } by {
    if @contexts.position(context) is some(at)
        and @names.position(item) is some(a)
        and @names.position(other) is some(b) {
      found = ids_at(@contexts.value_at(at), ids)
      prove order.has(at)
      prove found.has(ids[a]) and found.has(ids[b]) and ids[a] != ids[b]
      prove found.size >= 2
      prove incidence.items[ids[a]].name == item
      prove any each in incidence.contexts { each.name == context and each.items == found }
    }
  }

  incidence
}

// Returns an index of just the items, and the id of the item at each position in `names`.
fn number_items(names: Map<Text, Bool>) -> (Incidence, List<ItemId>) {
  claim result.0.contexts.is_empty() and result.1.size == names.size
  claim every position, id in result.1 {
    Int(id) < result.0.items.size and result.0.items[id].name == names.key_at(position)
  }

  claim every item in result.0.items { names.has(item.name) }

  var incidence = Incidence { items: [], contexts: [] }, ids = List.filled(names.size, ItemId(0))
  order = in_key_order(names)
  for at, position in order {
    invariant incidence.items.size == at and incidence.contexts.size == 0
    invariant every id in 0..at { incidence.items[id].name == names.key_at(order[id]) }
    invariant every id in 0..at { Int(ids[order[id]]) == id }

    ids[position] = ItemId(at)
    incidence.push_item(names.key_at(position))
  }

  (incidence, ids)
}

// Returns the ids at some positions, in order and without repeats.
fn ids_at(positions: [Int], ids: [ItemId]) -> List<ItemId> {
  proved require every position in positions { 0 <= position < ids.size }
  claim result.strictly_sorted((a, b) => a < b)
  claim every id in result {
    any position in positions { ids[position] == id }
  }

  claim every position in positions { result.has(ids[position]) }

  var found = positions.map(position => ids[position])
  found.sort()
  found.dedup()
  found
}

fn Incidence.push_item(edit self, name: Str) {
  proved require @items.size < 1 << 32 and every item in @items { item.name < name }
  claim @items == old @items + [Item { name, contexts: [] }] and @contexts == old @contexts

  @items.push(Item { name, contexts: [] })
}

fn Incidence.push_context(edit self, name: Str, take items: List<ItemId>) {
  proved require every context in @contexts { context.name < name }
  proved require items.size >= 2 and items.strictly_sorted((a, b) => a < b)
  proved require every item in items { Int(item) < @items.size }
  claim @contexts == old @contexts + [Context { name, items: old items }]
  claim @items.size == old @items.size
  claim every id, item in @items { item.name == (old @items)[id].name }

  id = ContextId(@contexts.size)
  for item in items { @items[item].contexts.push(id) }

  @contexts.push(Context { name, items })
}

// Returns the positions of a map's entries, sorted by their keys.
fn in_key_order<V: Any>(map: Map<Text, V>) -> List<Int> {
  claim result.size == map.size and every position in result { 0 <= position < map.size }
  claim every position in 0..map.size { result.has(position) }
  claim every b in 0..result.size {
    every a in 0..b { map.key_at(result[a]) < map.key_at(result[b]) }
  }

  var positions = List.filled_by(map.size, position => position)
  positions.sort_by(position => map.key_at(position)[..])

  prove every a in 0..map.size { map.position(map.key_at(a)) == a }

  positions
}
