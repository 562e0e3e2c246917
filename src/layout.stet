// Gives each field of a program's records its bytes, and finds fields by name.
part proofs/layout

import ./move { Field }
import ./picture { Picture }
import ./span { Span }
import ./syntax { Entry, Location, Mistake, Reference }

// Bytes that are numbered from 0, and that nothing else shares. A record has an area, along with
// any records that redefine it. So does each file, each source and each move of a constant. Only a
// record's has `elements`, which leave out its unused overlays.
pub data Area { name: Text, elements: List<Element> = [] }

// Some consecutive bytes of an area.
pub data Run { area: Size, bytes: Span }

// What a program names a field or an overlay for.
pub type Purpose =
  | clearing  // only to move constants there, which doesn't show that it knows where a value is
  | values    // anything else

// A named elementary field of an area. One in an overlay that's only cleared can't excuse a loss.
pub data Element { name: Text, bytes: Span, picture: Picture, can_excuse: Bool }

pub data Declaration { entry: Entry, location: Location }

fn Declaration.mistake(self, problem: Str) -> Mistake {
  Mistake { location: @location, message: "{@entry.name} {problem}" }
}

// A group or an elementary field. `parent` and `children` are positions in the layout's items.
pub data Item {
  name: Text,
  field: Field,
  is_overlay: Bool,
  parent: Size?,
  children: List<Size> = [],
}

// The records of one program.
pub type Layout {
  items: List<Item>,
  by_name: Map<Text, List<Size>>,
  used_overlays: Map<Size, Purpose> = Map(),
}

// Makes an item of each declaration, and adds an area for each record that doesn't redefine
// another.
pub fn Layout.new(declarations: [Declaration], edit areas: List<Area>) -> Layout {
  claim if succeeds {
    result.items.size == declarations.size and every index in 0..declarations.size {
      is_laid_out(declarations, result.items, index)
        and (old areas).size <= result.items[index].field.area < areas.size
    }
  }

  var items = List<Item>()
  _ = add_siblings(edit items, declarations, declarations.size, none, edit areas)

  var by_name = Map<Text, List<Size>>()
  for index, item in items {
    if item.name != syntax.filler { by_name.get_or_insert(item.name, []).push(index) }
  }

  Layout { items, by_name }
}

// The positions of a group's members, and the byte at which the last of them ends.
data Members { siblings: List<Size>, end: Int }

// Adds the records, or the members of the group `parent`, up to the declaration numbered `limit`.
fn add_siblings(
  edit items: List<Item>,
  declarations: [Declaration],
  limit: Size,
  parent: Size?,
  edit areas: List<Area>,
) -> Members {
  proved require items.size <= limit <= declarations.size
  proved require are_in_areas(items, areas.size)
  proved require match parent {
    none => items.is_empty()
    some(group) => group + 1 == items.size and are_deeper(declarations, group, limit)
  }

  claim if succeeds {
    items.size == limit
      and extends(items, old items)
      and areas.size >= (old areas).size
      and are_in_areas(items, areas.size)
      and are_laid_out(declarations, items, (old items).size)
      and are_under(items, (old items).size, parent, (old areas).size)
      and if parent is some(group) { members_end_at(items, group, limit, result.end) } else { true }
  }

  spec first = items.size
  var members = Members {
    siblings: [],
    end: if parent is some(group) { items[group].field.bytes.start } else { 0 },
  }

  while items.size < limit {
    invariant are_laid_out(declarations, items, first)

    // `members.end` is where the group's next member will begin.
    invariant if parent is some(group) {
      members_end_at(items, group, items.size, members.end)
    } else {
      true
    }

    index = items.size
    (area, start) = position_for(items, declarations[index], parent, members, edit areas)
    add_item(edit items, declarations, limit, parent, area, start, edit areas)
    members.siblings.push(index)

    // An overlay only lengthens its group if it's longer than what it redefines.
    members.end = max(members.end, items[index].field.bytes.end)
  }

  members
}

// The area and the first byte of an item that comes after `members`.
fn position_for(
  items: [Item],
  declaration: Declaration,
  parent: Size?,
  members: Members,
  edit areas: List<Area>,
) -> (Size, Int) {
  proved require lists_members(members.siblings, items, parent), are_in_areas(items, areas.size)
  proved require if parent is some(group) {
    group < items.size and members_end_at(items, group, items.size, members.end)
  } else {
    true
  }

  claim if succeeds {
    areas.size >= (old areas).size
      and result.0 < areas.size
      and begins_at(items, items.size, declaration.entry.redefines, parent, result.0, result.1)
      and (parent is not none
        or declaration.entry.redefines is not none
        or result.0 == (old areas).size)
  }

  if declaration.entry.redefines is some(name) {
    original = members.siblings.last_where(sibling => items[sibling].name == name)
      else fail declaration.mistake(
        "redefines {name}, which isn't an earlier item at the same level"
      )

    return (items[original].field.area, items[original].field.bytes.start)
  }

  if parent is some(group) { return (items[group].field.area, members.end) }

  areas.push(Area { name: declaration.entry.name })
  (areas.size - 1, 0)
}

// Adds the next declaration, and then its members, which are those after it with higher levels.
fn add_item(
  edit items: List<Item>,
  declarations: [Declaration],
  limit: Size,
  parent: Size?,
  area: Size,
  start: Int,
  edit areas: List<Area>,
) {
  spec at = old items.size
  proved require items.size < limit <= declarations.size
  proved require are_in_areas(items, areas.size), area < areas.size
  proved require is_parent(declarations, parent, items.size)
  proved require begins_at(
    items,
    items.size,
    declarations[items.size].entry.redefines,
    parent,
    area,
    start,
  )
  claim if succeeds {
    at < items.size <= limit
      and extends(items, old items)
      and areas.size >= (old areas).size
      and are_in_areas(items, areas.size)
      and are_laid_out(declarations, items, at)
      and items[at].parent == parent
      and items[at].field.area == area
      and are_under(items, at + 1, at, 0)
      and are_deeper(declarations, at, items.size)
      and (items.size == limit
        or declarations[items.size].entry.level <= declarations[at].entry.level)
  }

  index = items.size
  declaration = declarations[index]
  Entry { level, name, picture, redefines } = declaration.entry
  rest = declarations[index + 1..limit]
  member_count = rest.find_where(next => next.entry.level <= level) else rest.size
  if picture is none and member_count == 0 {
    fail declaration.mistake("has neither a picture nor any fields")
  }

  if picture is not none and member_count > 0 {
    fail declaration.mistake("has both a picture and fields")
  }

  bytes = Span { start, end: start + (picture?.byte_count() else 0) }
  items.push(Item {
    name,
    field: Field { area, bytes, picture },
    is_overlay: redefines is not none,
    parent,
  })

  if picture is not none { return }

  members = add_siblings(edit items, declarations, index + 1 + member_count, index, edit areas)
  items[index].field.bytes.end = members.end
  items[index].children = members.siblings
}

fn Layout.is_in_groups(self, item: Item, groups: [Text]) -> Bool {
  var rest = groups, parent = item.parent
  while parent is some(index) and rest.first() is some(name) {
    if @items[index].name == name { rest = rest[1..] }
    parent = @items[index].parent
  }

  rest.is_empty()
}

fn Layout.index_of(self, reference: Reference, location: Location) -> Size {
  namesakes = if @by_name.get(reference.name) is some(found) { found[..] } else { [] }
  matches = namesakes.filter(index => @is_in_groups(@items[index], reference.groups))
  if matches is [index] { return index }

  problem = if matches.is_empty() {
    "isn't a field of this program"
  } else {
    "could be any of {matches.size} fields, so add OF and its group's name"
  }

  fail Mistake { location, message: "{reference.notation()} {problem}" }
}

pub fn Layout.has_name(self, name: Str) -> Bool { @by_name.has(name) }

// Records that a statement names this item, which puts any overlay that it's in into use, and
// returns the item.
pub fn Layout.use_item(
  edit self,
  reference: Reference,
  location: Location,
  purpose: Purpose = :values,
) -> Item {
  found = @index_of(reference, location)
  var next: Size? = found
  while next is some(index) {
    if @items[index].is_overlay and @used_overlays.get(index) != Purpose.values {
      @used_overlays[index] = purpose
    }

    next = @items[index].parent
  }

  @items[found]
}

// The named elementary fields that make up an item, leaving out any overlays inside it.
pub fn Layout.elementary_items(self, item: Item) -> List<Item> {
  if item.field.picture is not none {
    return if item.name == syntax.filler { [] } else { [item] }
  }

  item.children.flat_map(child => if @items[child].is_overlay {
    []
  } else {
    @elementary_items(@items[child])
  })
}

// The bytes of each declaration.
pub fn Layout.runs(self) -> List<Run> {
  @items.map(item => Run { area: item.field.area, bytes: item.field.bytes })
}

// Lists the elements of each record, and of each overlay that `use_item` has put into use. So call
// it after all of the program's statements.
pub fn Layout.list_used_elements(self, edit areas: List<Area>) {
  for index, item in @items {
    if not item.is_overlay and item.parent is not none { continue }

    purpose = if item.is_overlay { @used_overlays.get(index) else continue } else { Purpose.values }
    areas[item.field.area].elements.append(@elementary_items(item).map(each => {
      picture = each.field.picture else panic("an elementary field has a picture")
      Element { name: each.name, bytes: each.field.bytes, picture, can_excuse: purpose is :values }
    }))
  }
}

// The rules of a layout, for the claims above. Item number `index` is made from that declaration.

spec fn is_laid_out(declarations: [Declaration], items: [Item], index: Int) -> Bool {
  if not (0 <= index < items.size <= declarations.size) { return false }

  entry = declarations[index].entry
  Item { name, field, is_overlay, parent, .. } = items[index]
  name == entry.name
    and field.picture == entry.picture
    and is_overlay == (entry.redefines is not none)
    and is_parent(declarations, parent, index)
    and begins_at(items, index, entry.redefines, parent, field.area, field.bytes.start)
    and match entry.picture {
      some(picture) => field.bytes.end == field.bytes.start + picture.byte_count()
      none => members_end_at(items, index, items.size, field.bytes.end)
    }
}

// An item's group is the nearest earlier one with a lower level.
spec fn is_parent(declarations: [Declaration], parent: Int?, index: Int) -> Bool {
  if not (0 <= index < declarations.size) { return false }

  level = declarations[index].entry.level
  group = parent else return every other in 0..index { declarations[other].entry.level >= level }
  0 <= group < index
    and declarations[group].entry.level < level
    and every other in group + 1..index { declarations[other].entry.level >= level }
}

spec fn begins_at(
  items: [Item],
  index: Int,
  redefines: Text?,
  parent: Int?,
  area: Int,
  start: Int,
) -> Bool {
  if not (0 <= index <= items.size) { return false }

  // An overlay begins with the latest item of that name in its group.
  if redefines is some(name) {
    return any original in 0..index {
      is_named(items[original], parent, name)
        and items[original].field.area == area
        and items[original].field.bytes.start == start
        and every later in original + 1..index { not is_named(items[later], parent, name) }
    }
  }

  // A record has an area to itself, and any other item comes straight after its group's earlier
  // ones.
  group = parent
    else return start == 0 and every other in 0..index { items[other].field.area != area }
  0 <= group < index
    and items[group].field.area == area
    and members_end_at(items, group, index, start)
}

spec fn is_named(item: Item, parent: Int?, name: Text) -> Bool {
  item.parent == parent and item.name == name
}

// Whether the group's members, among the first `count` items, reach just as far as the byte `end`.
spec fn members_end_at(items: [Item], group: Int, count: Int, end: Int) -> Bool {
  0 <= group < count <= items.size
    and end >= items[group].field.bytes.start
    and every member in 0..count {
      items[member].parent != group or items[member].field.bytes.end <= end
    }
    and (end == items[group].field.bytes.start or any member in 0..count {
      items[member].parent == group and items[member].field.bytes.end == end
    })
}
