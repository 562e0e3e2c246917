// Gives each field of a program's records its bytes, and finds fields by name.
import ./move { Field }
import ./picture { Picture }
import ./span { Span }
import ./syntax { Entry, Location, Mistake, Reference }

// A record, with any others that redefine it, or a file. `elements` leaves out unused overlays.
pub data Area { name: Text, elements: List<Element> = [] }

// A named elementary field of an area.
pub data Element { name: Text, bytes: Span, picture: Picture }

pub data Declaration { entry: Entry, location: Location }

fn Declaration.mistake(self, problem: Str) -> Mistake {
  Mistake { location: @location, message: "{@entry.name} {problem}" }
}

// A group or an elementary field. `parent` and `children` are positions in the layout's items.
pub data Item {
  name: Text,
  field: Field,
  is_overlay: Bool,
  parent: Size?,
  children: List<Size> = [],
}

// The records of one program.
pub type Layout {
  items: List<Item>,
  by_name: Map<Text, List<Size>>,
  used_overlays: Set<Size> = Set(),
}

// Adds an area to `areas` for each record that doesn't redefine another.
pub fn Layout.new(declarations: [Declaration], edit areas: List<Area>) -> Layout {
  var layout = Layout { items: [], by_name: Map() }
  _ = layout.add_siblings(declarations, none, edit areas)
  layout
}

// Adds the records, or the members of the group `parent`, and returns their positions.
fn Layout.add_siblings(
  edit self,
  declarations: [Declaration],
  parent: Size?,
  edit areas: List<Area>,
) -> List<Size> {
  var siblings = List<Size>(), rest = declarations
  while rest.first() is some(first) {
    rest = rest[1..]
    member_count = rest.find_where(next => next.entry.level <= first.entry.level) else rest.size
    (area, start) = @position_for(first, parent, siblings, edit areas)
    index = @add_item(first, rest[..member_count], parent, area, start, edit areas)
    siblings.push(index)
    rest = rest[member_count..]

    // An overlay only lengthens its group if it's longer than what it redefines.
    if parent is some(group) {
      @items[group].field.bytes.end =
        max(@items[group].field.bytes.end, @items[index].field.bytes.end)
    }
  }

  siblings
}

// The area and the first byte of an item that comes after `siblings`.
fn Layout.position_for(
  self,
  declaration: Declaration,
  parent: Size?,
  siblings: [Size],
  edit areas: List<Area>,
) -> (Size, Int) {
  if declaration.entry.redefines is some(name) {
    original = siblings.last_where(sibling => @items[sibling].name == name)
      else fail declaration.mistake(
        "redefines {name}, which isn't an earlier item at the same level"
      )

    return (@items[original].field.area, @items[original].field.bytes.start)
  }

  if parent is some(group) {
    return (@items[group].field.area, @items[group].field.bytes.end)
  }

  areas.push(Area { name: declaration.entry.name })
  (areas.size - 1, 0)
}

fn Layout.add_item(
  edit self,
  declaration: Declaration,
  members: [Declaration],
  parent: Size?,
  area: Size,
  start: Int,
  edit areas: List<Area>,
) -> Size {
  Entry { name, picture, redefines, .. } = declaration.entry
  if picture is none and members.is_empty() {
    fail declaration.mistake("has neither a picture nor any fields")
  }

  if picture is not none and not members.is_empty() {
    fail declaration.mistake("has both a picture and fields")
  }

  index = @items.size
  bytes = Span { start, end: start + (picture?.byte_count() else 0) }
  @items.push(Item {
    name,
    field: Field { area, bytes, picture },
    is_overlay: redefines is not none,
    parent,
  })

  if name != syntax.filler { @by_name.get_or_insert(name, []).push(index) }

  children = @add_siblings(members, index, edit areas)
  @items[index].children = children
  index
}

fn Layout.is_within(self, item: Item, groups: [Text]) -> Bool {
  var rest = groups, parent = item.parent
  while parent is some(index) and rest.first() is some(name) {
    if @items[index].name == name { rest = rest[1..] }
    parent = @items[index].parent
  }

  rest.is_empty()
}

fn Layout.index_of(self, reference: Reference, location: Location) -> Size {
  namesakes = if @by_name.get(reference.name) is some(found) { found[..] } else { [] }
  matches = namesakes.filter(index => @is_within(@items[index], reference.groups))
  if matches is [index] { return index }

  problem = if matches.is_empty() {
    "isn't a field of this program"
  } else {
    "could be any of {matches.size} fields, so add OF and its group's name"
  }

  fail Mistake { location, message: "{reference.notation()} {problem}" }
}

// The item that a statement names. Any overlay that it's in is then in use.
pub fn Layout.find(edit self, reference: Reference, location: Location) -> Item {
  found = @index_of(reference, location)
  var next: Size? = found
  while next is some(index) {
    if @items[index].is_overlay { @used_overlays.add(index) }
    next = @items[index].parent
  }

  @items[found]
}

// The named elementary fields that make up an item, leaving out any overlays inside it.
pub fn Layout.elements(self, item: Item) -> List<Item> {
  if item.field.picture is not none {
    return if item.name == syntax.filler { [] } else { [item] }
  }

  item.children.flat_map(child => if @items[child].is_overlay {
    []
  } else {
    @elements(@items[child])
  })
}

// Lists each area's elements, once all of the program's statements have found their fields.
pub fn Layout.list_elements(self, edit areas: List<Area>) {
  for index, item in @items {
    is_a_view = if item.is_overlay { @used_overlays.has(index) } else { item.parent is none }
    if not is_a_view { continue }

    areas[item.field.area].elements.append(@elements(item).map(element => {
      picture = element.field.picture else panic("an elementary field has a picture")
      Element { name: element.name, bytes: element.field.bytes, picture }
    }))
  }
}
