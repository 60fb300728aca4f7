// Describes a plan that has only been given some of its groups and bans.

part of plan

spec fn Plan.has_groups(self, groups: [List<Text>]) -> Bool {
  every category in @categories {
    every group: Int {
      category.groups.has(group) == (0 <= group < groups.size and groups[group].has(category.name))
    }
  }
}

spec fn Plan.has_bans(self, incidence: Incidence, bans: [Ban]) -> Bool {
  every category in @categories {
    every id, item in incidence.items {
      (@banned_everywhere.has(ItemId(id)) or category.banned.has(ItemId(id)))
        == any ban in bans { ban.covers(category.name, item.name) }
    }
  }
}
