// What holds of a layout that's partly built.
part of layout

spec fn extends(items: [Item], earlier: [Item]) -> Bool {
  earlier.size <= items.size and every index in 0..earlier.size { items[index] == earlier[index] }
}

spec fn is_before(parent: Size?, limit: Int) -> Bool { (parent else -1) < max(limit, 0) }

spec fn are_in_areas(items: [Item], area_count: Int) -> Bool {
  every index in 0..items.size {
    items[index].field.area < area_count and is_before(items[index].parent, index)
  }
}

spec fn are_deeper(declarations: [Declaration], group: Int, limit: Int) -> Bool {
  0 <= group < limit <= declarations.size and every index in group + 1..limit {
    declarations[index].entry.level > declarations[group].entry.level
  }
}

spec fn are_laid_out(declarations: [Declaration], items: [Item], first: Int) -> Bool {
  every index in first..items.size { is_laid_out(declarations, items, index) }
}

// Whether the items from `first` on are within `parent` and its area, or with no parent, in new
// areas.
spec fn are_under(items: [Item], first: Int, parent: Int?, first_area: Int) -> Bool {
  first >= 0 and every index in first..items.size {
    match parent {
      none => items[index].field.area >= first_area
      some(group) => 0 <= group < items.size
        and (items[index].parent else -1) >= group
        and items[index].field.area == items[group].field.area
    }
  }
}

// Whether `siblings` has just the positions of the parent's members, in order.
spec fn lists_members(siblings: [Size], items: [Item], parent: Int?) -> Bool {
  every sibling in siblings { sibling < items.size and items[sibling].parent == parent }
    and every index in 0..items.size { items[index].parent != parent or siblings.has(index) }
    and every a in 0..siblings.size {
      every b in a..siblings.size { siblings[a] <= siblings[b] }
    }
}
