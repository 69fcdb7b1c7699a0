// The values that properties hold. Each stage has its own way to point at a resource, so a value is
// generic in its kind of link: a reference in the declarations, an address in the planner, an id or
// a placeholder in a script, and an id in the inventory.

// The name that a person gives a resource, such as server.web. It outlasts a replacement.
pub data Address { kind: Text, name: Text }

pub Address is Ordered

pub Address is Shown {
  fn text(self) -> Text { "{@kind}.{@name}" }
}

// The identifier that a resource gets when it's created, such as @server-7.
pub data Id { word: Text }

pub Id is Shown {
  fn text(self) -> Text { "@{@word}" }
}

pub type Piece<L> = literal(Text) | link(L)

// An id is a text with one piece. Build pieces with `add_piece`, so that equal texts are `==`.
pub type Item<L> = number(Int) | flag(Bool) | string(List<Piece<L>>)

pub type Value<L> = one(Item<L>) | list(List<Item<L>>)

pub type Properties<L> = Map<Text, Value<L>>

// Resources by address, which point at each other by address too. The declarations and the
// inventory both reduce to this, so that they can be compared.
pub type Layout = Map<Address, Properties<Address>>

// Adds a piece to a text, leaving no literal empty or beside another.
pub fn add_piece<L>(edit pieces: List<Piece<L>>, take piece: Piece<L>) {
  if piece is :literal(more) {
    if more.is_empty() { return }
    if edit pieces.last() is some(:literal(text)) { return text.add(more) }
  }

  pieces.push(piece)
}

spec fn Item.mentions<L: Equal>(self, link: L) -> Bool {
  self is :string(pieces) and any piece in pieces { piece is :link(held) and held == link }
}

pub spec fn Value.mentions<L: Equal>(self, link: L) -> Bool {
  match self {
    :one(item) => item.mentions(link)
    :list(items) => any item in items { item.mentions(link) }
  }
}

fn Piece.as_link<L: Copy>(self) -> L? {
  if self is :link(link) { link } else { none }
}

fn Item.links<L: Copy + Equal>(self) -> List<L> {
  claim every link: L { result.has(link) == @mentions(link) }

  if self is :string(pieces) { pieces.filter_map(piece => piece.as_link()) } else { [] }
}

// Returns every link in the value, in order.
pub fn Value.links<L: Copy + Equal>(self) -> List<L> {
  claim every link: L { result.has(link) == @mentions(link) }

  match self {
    :one(item) => item.links()
    :list(items) => items.flat_map(item => item.links())
  }
}

fn Item.literals<L>(self) -> List<Text> {
  :string(pieces) = self else return []
  pieces.filter_map(piece => if piece is :literal(text) { text } else { none })
}

// Returns all the plain text in the value, in order.
pub fn Value.literals<L>(self) -> List<Text> {
  match self {
    :one(item) => item.literals()
    :list(items) => items.flat_map(item => item.literals())
  }
}

fn Item.map_links<L, M, E>(self, convert: fn(L) -> M fails E) -> Item<M> {
  match self {
    :number(number) => :number(number)
    :flag(flag) => :flag(flag)
    :string(pieces) => :string(pieces.map(piece => match piece {
      :literal(text) => Piece<M>.literal(text)
      :link(link) => Piece<M>.link(convert(link))
    }))
  }
}

pub fn Value.map_links<L, M, E>(self, convert: fn(L) -> M fails E) -> Value<M> {
  match self {
    :one(item) => :one(item.map_links(convert))
    :list(items) => :list(items.map(item => item.map_links(convert)))
  }
}

pub fn map_links<L, M, E>(properties: Properties<L>, convert: fn(L) -> M fails E) -> Properties<M> {
  var converted = Map<Text, Value<M>>()
  for name, value in properties { converted[name] = value.map_links(convert) }
  converted
}
