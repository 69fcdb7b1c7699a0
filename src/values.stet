// The values that properties hold. Each stage has its own way to point at a resource, so a value is
// generic in its kind of link: a reference in the declarations, an address in the planner, an id or
// a placeholder in a script, and an id in the inventory.

// The name that a person gives a resource, such as server.web. It outlasts a replacement.
pub data Address { kind: Text, name: Text }

pub Address is Ordered

pub Address is Shown {
  fn text(self) -> Text { "{@kind}.{@name}" }
}

// The identifier that a resource gets when it's created, such as @server-7.
pub data Id { word: Text }

pub Id is Shown {
  fn text(self) -> Text { "@{@word}" }
}

pub type Piece<L> = literal(Text) | link(L)

// An id is a text with one piece. Build pieces with `add_piece`, so that equal texts are `==`.
pub type Item<L> = number(Int) | flag(Bool) | string(List<Piece<L>>)

pub type Value<L> = one(Item<L>) | list(List<Item<L>>)

pub type Properties<L> = Map<Text, Value<L>>

// Resources by address, which point at each other by address too. The declarations and the
// inventory both reduce to this, so that they can be compared.
pub type Layout = Map<Address, Properties<Address>>

// A copied value doesn't show where it came from. So this property lists the ids of the resources
// that one copies from, and keeps those from being deleted first. copies.stet has the rule.
pub const copies_from = "copies_from"

// The two are the same value for this property. `copies_from` is sorted by names, which may change,
// so its order doesn't count. A declared one has no repeats, so its size and members settle it.
pub spec fn is_same<L: Equal>(name: Str, a: Value<L>, b: Value<L>) -> Bool {
  a == b
    or (name == copies_from
      and a is :list(first)
      and b is :list(second)
      and first.size == second.size
      and every item: Item<L> { first.has(item) == second.has(item) })
}

// Returns whether `before` has to change for this property to have the value `after`.
pub fn differ<L: Key + Copy>(name: Str, before: Value<L>, after: Value<L>) -> Bool {
  claim result == not is_same(name, before, after)

  if before == after { return false }
  if name == copies_from and before is :list(first) and after is :list(second) {
    return first.size != second.size or Set.of(first) != Set.of(second)
  }

  true
}

// The two have the same resources and properties, and each property has the same value.
pub spec fn is_as_declared(wanted: Layout, current: Layout) -> Bool {
  opaque
  (every address: Address { wanted.has(address) == current.has(address) })
    and every address, properties in wanted { have_same_values(current[address], properties) }
}

pub proof fn equal_layouts_are_alike(wanted: Layout, first: Layout, second: Layout) {
  require is_as_declared(wanted, first), first == second
  claim is_as_declared(wanted, second)
}

pub spec fn have_same_values(before: Properties<Address>, after: Properties<Address>) -> Bool {
  every name: Text {
    if after.has(name) {
      before.has(name) and is_same(name, before[name], after[name])
    } else {
      not before.has(name)
    }
  }
}

// This property of the holder has the target's id in it.
pub spec fn holds(layout: Layout, holder: Address, name: Text, target: Address) -> Bool {
  layout.has(holder) and layout[holder].has(name) and layout[holder][name].mentions(target)
}

// Every link is to a resource that's in the layout.
pub spec fn is_closed(layout: Layout) -> Bool {
  every holder: Address, name: Text, target: Address {
    if holds(layout, holder, name, target) { layout.has(target) }
  }
}

pub spec fn has_link<L: Equal>(pieces: [Piece<L>], link: L) -> Bool {
  any piece in pieces { piece is :link(held) and held == link }
}

// Adds a piece to a text, leaving no literal empty or beside another.
pub fn add_piece<L: Equal>(edit pieces: List<Piece<L>>, take piece: Piece<L>) {
  claim every link: L {
    has_link(pieces, link)
      == (has_link(old pieces, link) or (piece is :link(added) and added == link))
  }

  if piece is :literal(more) {
    if more.is_empty() { return }
    if edit pieces.last() is some(:literal(text)) { return text.add(more) }
  }

  pieces.push(piece)
}

pub spec fn Item.mentions<L: Equal>(self, link: L) -> Bool {
  self is :string(pieces) and has_link(pieces, link)
}

pub spec fn Value.mentions<L: Equal>(self, link: L) -> Bool {
  match self {
    :one(item) => item.mentions(link)
    :list(items) => any item in items { item.mentions(link) }
  }
}

fn Piece.as_link<L: Copy>(self) -> L? {
  if self is :link(link) { link } else { none }
}

fn Item.links<L: Copy + Equal>(self) -> List<L> {
  claim every link: L { result.has(link) == @mentions(link) }

  if self is :string(pieces) { pieces.filter_map(piece => piece.as_link()) } else { [] }
}

// Returns every link in the value, in order.
pub fn Value.links<L: Copy + Equal>(self) -> List<L> {
  claim every link: L { result.has(link) == @mentions(link) }

  match self {
    :one(item) => item.links()
    :list(items) => items.flat_map(item => item.links())
  }
}

pub spec fn links_to<L: Equal>(properties: Properties<L>, link: L) -> Bool {
  any _, value in properties { value.mentions(link) }
}

pub fn links_in<L: Copy + Equal>(properties: Properties<L>) -> List<L> {
  claim every link: L { result.has(link) == links_to(properties, link) }

  var links = List<L>()
  for _, value in properties { links.append(value.links()) }
  links
}

fn Item.literals<L>(self) -> List<Text> {
  :string(pieces) = self else return []
  pieces.filter_map(piece => if piece is :literal(text) { text } else { none })
}

// Returns all the plain text in the value, in order.
pub fn Value.literals<L>(self) -> List<Text> {
  match self {
    :one(item) => item.literals()
    :list(items) => items.flat_map(item => item.literals())
  }
}

spec fn Piece.is_like<L, M>(self, other: Piece<M>, agree: fn(L, M) -> Bool) -> Bool {
  match self {
    :literal(text) => other is :literal(same) and same == text
    :link(link) => other is :link(partner) and agree(link, partner)
  }
}

spec fn Item.is_like<L, M>(self, other: Item<M>, agree: fn(L, M) -> Bool) -> Bool {
  match self {
    :number(number) => other is :number(same) and same == number
    :flag(flag) => other is :flag(same) and same == flag
    :string(pieces) => other is :string(others)
      and others.size == pieces.size
      and every at in 0..pieces.size { pieces[at].is_like(others[at], agree) }
  }
}

// The two are the same but for their links, and the links in each place agree.
pub spec fn Value.is_like<L, M>(self, other: Value<M>, agree: fn(L, M) -> Bool) -> Bool {
  match self {
    :one(item) => other is :one(partner) and item.is_like(partner, agree)
    :list(items) => other is :list(others)
      and others.size == items.size
      and every at in 0..items.size { items[at].is_like(others[at], agree) }
  }
}

pub spec fn are_alike<L, M>(a: Properties<L>, b: Properties<M>, agree: fn(L, M) -> Bool) -> Bool {
  every name: Text {
    if a.has(name) { b.has(name) and a[name].is_like(b[name], agree) } else { not b.has(name) }
  }
}

fn Piece.map_link<L, M, E>(self, convert: fn(L) -> M fails E) -> Piece<M> {
  match self {
    :literal(text) => :literal(text)
    :link(link) => :link(convert(link))
  }
}

fn Item.map_links<L, M: Equal, E>(self, convert: fn(L) -> M fails E) -> Item<M> {
  claim if succeeds {
    @is_like(result, (link, new) => convert(link) returns got and got == new)
  }

  match self {
    :number(number) => :number(number)
    :flag(flag) => :flag(flag)
    :string(pieces) => :string(pieces.map(piece => piece.map_link(convert)))
  }
}

pub fn Value.map_links<L, M: Equal, E>(self, convert: fn(L) -> M fails E) -> Value<M> {
  claim if succeeds {
    @is_like(result, (link, new) => convert(link) returns got and got == new)
  }

  match self {
    :one(item) => :one(item.map_links(convert))
    :list(items) => :list(items.map(item => item.map_links(convert)))
  }
}

pub fn map_links<L, M: Equal, E>(
  properties: Properties<L>,
  convert: fn(L) -> M fails E,
) -> Properties<M> {
  claim if succeeds {
    are_alike(properties, result, (link, new) => convert(link) returns got and got == new)
  }

  var converted = Map<Text, Value<M>>()
  for name, value in properties {
    invariant every done: Text {
      converted.has(done) == (properties.has(done) and not _rest.has(done))
    }

    invariant every done, made in converted {
      properties[done].is_like(made, (link, new) => convert(link) returns got and got == new)
    }

    converted[name] = value.map_links(convert)
  }

  converted
}
