// Runs histories of edits through the compiler, and judges each script against a slow model that's
// written from SPEC.md. The model keeps values as plain text, and finds references by searching it.
import ./compiler
import ./declarations { Declarations }
import ./fixed { Fixed }
import ./inventory { Inventory }
import ./inventory_file
import ./planner
import ./renames
import ./runner
import ./script { Script, Step }
import ./goal
import ./syntax

const node_count = 4
const property_count = 3

type Node = Int where 0 <= it < node_count
type Property = Int where 0 <= it < property_count
type Kind = server | network

// Each name is used by both kinds, so only a whole address tells two nodes apart.
fn kind_of(node: Int) -> Kind { Kind.all[node % 2] }

fn address_of(node: Int) -> Text { "{kind_of(node).name}.n{node / 2}" }

// These sort the other way round.
fn old_address_of(node: Int) -> Text { "{kind_of(node).name}.{if node < 2 { "z" } else { "a" }}" }

type Naming =
  | plain       // It has no `was`.
  | listed      // Its `was` lists its old address.
  | due         // So does this, and the inventory has it there.
  | takes_over  // It also lists the other node of its kind, unless that has a `was` too.

type Namings = [Naming; node_count]

const no_was: Namings = [:plain; node_count]

fn former_names(node: Int, namings: Namings) -> List<Text> {
  other = (node + 2) % node_count
  match namings[node] {
    :plain => []
    :takes_over if namings[other] == :plain => [address_of(other), old_address_of(node)]
    else => [old_address_of(node)]
  }
}

// Most of the texts look like something else: a number, a flag, an id, a reference or a comment.
table Constant | spelling: Str {
  yes          | "true"
  no           | "false"
  port         | "80"
  lowest       | "-9223372036854775808"
  empty        | `""`
  like_flag    | `"true"`
  like_number  | `"80"`
  like_id      | `"server-1001"`
  like_syntax  | `"\${server.n0.id} # é \"\\\n\u{1b}} $"`
}

type Reference = id(Node) | same(Node, Property)
type Term = constant(Constant) | reference(Reference)

type Expression =
  | absent
  | bare(Term)
  | quoted(Reference)  // "${reference}"
  | url(Reference)     // "at ${reference}"
  | pair(Node, Node)   // A list of two ids, which makes cycles common.
  | list([Term?; 2])

// Whether each node's properties are written with `?=`.
type Starts = [[Bool; property_count]; node_count]

const no_starts: Starts = [[false; property_count]; node_count]

data World {
  is_dropped: [Bool; node_count],
  is_fixed: [[Bool; property_count]; 2],  // by kind
  expressions: [[Expression; property_count]; node_count],
  starts: Starts,
}

type Edit = set(Node, Property, Expression) | toggle_node(Node) | toggle_fixed(Kind, Property)

// Between plans, a property may be changed elsewhere, or go from `=` to `?=` or back.
type Event = drift(Node, Property, Expression) | toggle_start(Node, Property)

fn Reference.source(self) -> Text {
  match self {
    :id(node) => "{address_of(node)}.id"
    :same(node, property) => "{address_of(node)}.p{property}"
  }
}

fn Term.source(self) -> Text {
  match self {
    :constant(constant) => constant.spelling
    :reference(reference) => reference.source()
  }
}

fn Expression.source(self) -> Text {
  match self {
    :absent => panic("an absent property isn't written")
    :bare(term) => term.source()
    :quoted(reference) => "\"$\{{reference.source()}}\""
    :url(reference) => "\"at $\{{reference.source()}}\""
    :pair(a, b) => "[{address_of(a)}.id, {address_of(b)}.id]"
    :list(terms) => "[{terms.filter_map(term => term?.source()).join(", ")}]"
  }
}

// Each item is spelled as it is in an inventory, but with #N# for node N's id.
type Spelled = one(Text) | many(List<Text>)

fn Spelled.spelling(self) -> Text {
  match self {
    :one(item) => item
    :many(items) => "[{items.join(", ")}]"
  }
}

fn World.term_value(self, term: Term, depth: Int) -> Spelled? {
  match term {
    :constant(constant) => :one(constant.spelling)
    :reference(:id(node)) => if @is_dropped[node] { none } else { :one("#{node}#") }
    :reference(:same(node, property)) if @starts[node][property] => none
    :reference(:same(node, property)) => @value(node, property, depth + 1)
  }
}

// A property isn't declared if it leads nowhere, copies a `?=` property, or would put a list
// inside a text.
fn World.value(self, node: Int, property: Int, depth: Int = 0) -> Spelled? {
  if @is_dropped[node] or depth > node_count * property_count { return none }
  match @expressions[node][property] {
    :absent => none
    :bare(term) => @term_value(term, depth)
    :quoted(reference) => @term_value(:reference(reference), depth)
    :pair(a, b) => if @is_dropped[a] or @is_dropped[b] { none } else { :many(["#{a}#", "#{b}#"]) }
    :url(reference) => {
      :one(item) = try @term_value(:reference(reference), depth) else return none
      inside: Text = match item[0] {
        '"' => item[1..item.size - 1]
        '#' => "$\{{item}}"
        else => item
      }

      :one("\"at {inside}\"")
    }
    :list(terms) => {
      var items = List<Text>()
      for term in terms.filter_map(term => term) {
        match try @term_value(term, depth) {
          :one(item) => items.push(item)
          :many(spliced) => items.extend(spliced)
        }
      }

      :many(items)
    }
  }
}

// Fills in each #N# with `ids[N]`.
fn filled(value: Str, ids: [Text]) -> Text {
  var text: Text = value
  for node, id in ids { text = text.replace("#{node}#", id) }
  text
}

fn World.nodes(self) -> List<Int> {
  List.filled_by(node_count, node => node).filter(node => not @is_dropped[node])
}

// Returns the value that stands, with each node's id in it as it is in `ids`.
fn World.standing(self, node: Int, property: Int, cloud: Cloud, ids: [Text]) -> Text? {
  if not @starts[node][property] or @value(node, property) is none { return none }
  var value: Text = try cloud.value(node, "p{property}")
  for other, id in ids { value = value.replace(cloud.id_of(other), id) }
  value
}

fn World.properties(self, node: Int, cloud: Cloud, ids: [Text]) -> Map<Text, Text> {
  var properties = Map<Text, Text>(), plain = "", spelled = "", used = "", unused = ""
  for property in 0..property_count {
    value = @value(node, property) else continue
    source = @expressions[node][property].source().replace(Constant.like_syntax.spelling, "")
    kept = @standing(node, property, cloud, ids)
    if not @starts[node][property] {
      plain.add(source)
      spelled.add(value.spelling())
    } else if kept is none {
      used.add(source)
    } else {
      unused.add(source)
    }

    properties["p{property}"] = kept else filled(value.spelling(), ids)
  }

  // A copy that's made with `=` is recorded unless a `=` property has that node's id. A starting
  // value's is recorded once it's used, and stays so.
  recorded = cloud.value(node, "copies_from") else ""
  sources = @nodes()
    .filter(other => other != node)
    .filter(other => {
      copied = "{address_of(other)}.p"
      (plain.contains(copied) and not spelled.contains("#{other}#"))
        or used.contains(copied)
        or (unused.contains(copied) and recorded.contains(cloud.id_of(other)))
    })
    .sorted_by(other => address_of(other))

  if not sources.is_empty() {
    properties["copies_from"] = "[{sources.map(other => ids[other]).join(", ")}]"
  }

  properties
}

fn World.source(self, namings: Namings) -> Text {
  var text = ""
  for node in @nodes() {
    text.add(address_of(node))
    if namings[node] != :plain { text.add(" was {former_names(node, namings).join(", ")}") }
    text.add(" \{\n")
    for property, expression in @expressions[node] {
      if @value(node, property) is none { continue }
      sign = if @starts[node][property] { "?=" } else { "=" }
      text.add("p{property} {sign} {expression.source()}\n")
    }

    text.add("}\n")
  }

  text
}

// Returns entries such as server.p0.
fn World.fixed_list(self) -> List<Text> {
  var entries = List<Text>()
  for kind in Kind.all {
    for property, is_fixed in @is_fixed[Int(kind)] {
      if is_fixed { entries.push("{kind.name}.p{property}") }
    }
  }

  entries
}

data Thing { address: Text, properties: Map<Text, Text> }

fn Thing.is_fixed(self, name: Str, world: World) -> Bool {
  world.fixed_list().has("{@address.cut('.').0}.{name}")
}

fn Thing.fixed_properties(self, world: World) -> Map<Text, Text> {
  @properties.filter((name, _) => @is_fixed(name, world))
}

fn World.thing(self, node: Int, cloud: Cloud, ids: [Text]) -> Thing {
  Thing { address: address_of(node), properties: @properties(node, cloud, ids) }
}

// Every id has an @ and four digits, so none is part of another, or of a constant.
data Cloud { things: Map<Text, Thing> = Map(), last_id: Int = 1000 }

fn Cloud.id_of(self, node: Int) -> Text {
  @things.keys().first_where(id => @things[id].address == address_of(node)) else "unknown{node}"
}

fn Cloud.value(self, node: Int, name: Str) -> Text? {
  @things.get(@id_of(node))?.properties.get(name)
}

fn ids_in(list: Str) -> List<Text> {
  list.trim_chars(ascii_set("[]")).split_text(", ").map(id => "{id}")
}

// Makes it as if the nodes that are due had been built under their old addresses.
fn Cloud.backdate(edit self, namings: Namings) {
  for node, naming in namings {
    id = @id_of(node)
    if naming == :due and @things.has(id) { @things[id].address = old_address_of(node) }
  }

  for id in @things.keys() {
    sources = @things[id].properties.get("copies_from") else continue
    sorted = ids_in(sources).sorted_by(source => @things[source].address)
    @things[id].properties["copies_from"] = "[{sorted.join(", ")}]"
  }
}

// Returns the ids that a node's `was` finds.
fn Cloud.found(self, node: Int, world: World, namings: Namings) -> List<Text> {
  former = former_names(node, namings)
  declared = world.nodes().map(other => address_of(other))
  first = @things.filter((_, thing) => {
    thing.address == address_of(node)
      or (former.has(thing.address) and not declared.has(thing.address))
  })

  if not first.is_empty() { return first.keys() }
  @things.filter((_, thing) => former.has(thing.address)).keys()
}

// What a node should come to. If its `copies_from` has the right ids, they stay in their order.
fn Cloud.expected(self, node: Int, world: World, ids: [Text]) -> Thing {
  var thing = world.thing(node, self, ids)
  if @things.get(ids[node])?.properties.get("copies_from") is some(had)
      and thing.properties.get("copies_from") is some(declared)
      and ids_in(had).sorted() == ids_in(declared).sorted() {
    thing.properties["copies_from"] = had
  }

  thing
}

// The id that each node will have, or "unknownN" if it has to be created first.
fn surviving_ids(world: World, cloud: Cloud) -> List<Text> {
  var ids = List.filled_by(node_count, node => cloud.id_of(node))
  for _ in 0..node_count {
    for node in world.nodes() {
      thing = cloud.things.get(ids[node]) else continue
      if thing.fixed_properties(world) != world.thing(node, cloud, ids).fixed_properties(world) {
        ids[node] = "unknown{node}"
      }
    }
  }

  ids
}

// Whether, however many are taken away, these are left holding each other's ids in fixed
// properties.
fn are_stuck(take holders: Map<Text, Thing>, world: World) -> Bool {
  for _ in 0..node_count {
    ids = holders.keys()
    holders.retain((_, thing) => {
      thing.fixed_properties(world).any((_, value) => ids.any(id => value.contains(id)))
    })
  }

  not holders.is_empty()
}

fn is_impossible(world: World, cloud: Cloud, ids: [Text]) -> Bool {
  var unborn = Map<Text, Thing>(), doomed = Map<Text, Thing>()
  for node in world.nodes() {
    if not cloud.things.has(ids[node]) { unborn[ids[node]] = world.thing(node, cloud, ids) }
  }

  for id, thing in cloud.things {
    if world.nodes().any(node => ids[node] == id) { continue }
    pairs = thing.properties.map((name, value) => (name, value.replace(id, "")))
    doomed[id] = Thing { ..thing, properties: Map.of_pairs(pairs) }
  }

  are_stuck(unborn, world) or are_stuck(doomed, world)
}

// Whether a value that stands has the id of something that isn't declared.
fn is_still_held(world: World, cloud: Cloud) -> Bool {
  ids = List.filled_by(node_count, node => cloud.id_of(node))
  removed = cloud.things.keys().filter(id => not world.nodes().any(node => ids[node] == id))
  world.nodes().any(node => {
    world.properties(node, cloud, ids).any((_, value) => removed.any(id => value.contains(id)))
  })
}

fn bound(text: Str, placeholders: Map<Text, Text>) -> Text {
  var out: Text = text
  for placeholder, id in placeholders { out = out.replace(placeholder, id) }
  expect not out.contains("<")  // No id is used before it's created.
  out
}

fn Cloud.run(edit self, steps: [Step], world: World) {
  var placeholders = Map<Text, Text>()
  for step in steps {
    match step {
      :create(address, properties) => {
        pairs =
          properties.map((name, value) => (name, bound(syntax.value_text(value), placeholders)))
        @last_id += 1
        id = "@{address.kind}-{@last_id}"
        @things[id] = Thing { address: "{address}", properties: Map.of_pairs(pairs) }
        placeholders["<{address}.id>"] = id
      }
      :update(_, target, changes) => {
        edit thing = @things[bound("{target}", placeholders)]
        expect not changes.is_empty()
        for name, change in changes {
          expect not thing.is_fixed(name, world)
          was = thing.properties.swap_remove(name)
          if change is :set(value) {
            thing.properties[name] = bound(syntax.value_text(value), placeholders)
          }

          expect thing.properties.get(name) != was
        }
      }
      :delete(_, id) => {
        expect @things.swap_remove("{id}") is not none
        expect @things.all(
          (_, thing) => thing.properties.all((_, value) => not value.contains("{id}"))
        )
      }
      :rename(address, id, to) => {
        expect @things["{id}"].address == "{address}"
        expect @things.all((_, thing) => thing.address != "{to}")
        @things["{id}"].address = "{to}"
      }
    }
  }
}

fn Cloud.text(self) -> Text {
  blocks = @things.map((id, thing) => {
    "{thing.address} {id} \{ {thing.properties.map((name, value) => "{name} = {value}").join(" ")} }"
  })

  "last_id {@last_id}\n{blocks.join("\n")}"
}

// How the script has to begin, since a reviewer may go by these counts alone.
fn summary(world: World, cloud: Cloud, ids: [Text], renamed: Int) -> Text {
  existing = world.nodes().filter(node => cloud.things.has(cloud.id_of(node)))
  kept = existing.filter(node => cloud.things.has(ids[node]))
  added = world.nodes().size - existing.size
  changed = kept.count(node => cloud.things[ids[node]] != cloud.expected(node, world, ids))
  replaced = existing.size - kept.size
  removed = cloud.things.size - existing.size
  if renamed + added + changed + replaced + removed == 0 { return "# No steps" }
  start = if renamed == 0 { "#" } else { "# {renamed} to rename," }
  "{start} {added} to add, {changed} to change in place, {replaced} to replace and {removed} to remove"
}

// Of the names here, two are one slip apart just if they differ only in the digit that ends them.
fn misspelling_warnings(world: World, cloud: Cloud, ids: [Text], steps: [Step]) -> List<Text> {
  things = cloud.things.values() + world.nodes().map(node => world.thing(node, cloud, ids))
  var lines = List<Text>()
  for kind in Kind.all {
    for changed in 0..property_count {
      is_changed = steps.any(step => {
        step is :update(address, _, changes)
          and address.kind == kind.name
          and changes.has("p{changed}")
      })

      for entry, is_fixed in world.is_fixed[Int(kind)] {
        is_used = things.any(
          thing => thing.address.starts_with(kind.name) and thing.properties.has("p{entry}")
        )
        if is_changed and is_fixed and not is_used {
          lines.push(
            "# Warning: {kind.name}.p{changed} is changed in place, "
              + "and the fixed list has {kind.name}.p{entry}, which nothing uses."
          )
        }
      }
    }
  }

  lines.sorted()
}

// What the model expects of a plan that isn't refused.
data Forecast {
  rename_steps: List<Text>,
  renamed: Cloud,
  survivors: List<Text>,  // As `surviving_ids` gives them.
}

type Refusal = ambiguous | still_held | impossible | also_replaced(message_start: Text)

// Makes the renames that are due, and returns their steps.
fn Cloud.rename_all(edit self, world: World, namings: Namings) -> List<Text> {
  original = copy self
  var steps = List<Text>()
  for node in world.nodes().sorted_by(node => address_of(node)) {
    found = original.found(node, world, namings)
    if found.size > 1 { fail Refusal.ambiguous }
    if found.first() is some(id) and original.things[id].address != address_of(node) {
      steps.push("rename {original.things[id].address} {id} to {address_of(node)}")
      @things[id].address = address_of(node)
    }
  }

  steps
}

// Fails with the first refusal that applies.
fn forecast_of(world: World, cloud: Cloud, namings: Namings) -> Forecast {
  var renamed = copy cloud
  rename_steps = renamed.rename_all(world, namings)
  if is_still_held(world, renamed) { fail Refusal.still_held }

  survivors = surviving_ids(world, renamed)
  if is_impossible(world, renamed, survivors) { fail Refusal.impossible }

  // Nothing is both renamed from a name that's declared again, and replaced.
  for node in world.nodes().sorted_by(node => address_of(node)) {
    id = renamed.id_of(node)
    from = cloud.things.get(id)?.address else continue
    is_declared_again = world.nodes().any(other => other != node and address_of(other) == from)
    if is_declared_again and survivors[node] != id {
      fail Refusal.also_replaced("{from} {id} would be renamed to {address_of(node)} ")
    }
  }

  Forecast { rename_steps, renamed, survivors }
}

// A plan's three files, as the program reads them.
data Files { wanted: Declarations, before: Inventory, list: Fixed }

fn files_of(world: World, cloud: Cloud, namings: Namings) -> Files {
  Files {
    wanted: declarations.parse(world.source(namings)),
    before: inventory_file.parse(cloud.text()),
    list: fixed.parse(world.fixed_list().join("\n")),
  }
}

fn Files.compile(self) -> Text { compiler.compile(@wanted, @before, @list) }

fn check_refusal(files: Files, expected: Refusal) {
  match expected {
    :ambiguous => { expect files.compile() fails renames.Ambiguous { .. } }
    :still_held => { expect files.compile() fails goal.StillHeld { .. } }
    :impossible => { expect files.compile() fails planner.Impossible(_) }
    :also_replaced(message_start) => {
      answer = files.compile() catch refusal { "{refusal}" }
      expect answer.starts_with(message_start)
    }
  }
}

// Checks the summary, the warnings and the renames, which a script begins with.
fn check_beginning(text: Str, steps: [Step], world: World, forecast: Forecast) {
  Forecast { rename_steps, renamed, survivors } = forecast
  expect text.starts_with(summary(world, renamed, survivors, rename_steps.size))
  expect text.lines().filter(line => line.contains("fixed list")).join("\n")
    == misspelling_warnings(world, renamed, survivors, steps).join("\n")
  expect steps.first_items(rename_steps.size).map(step => step.heading()) == rename_steps
}

// Exactly the resources that could survive did, and everything is as declared.
fn check_outcome(after: Cloud, world: World, forecast: Forecast) {
  ids = List.filled_by(node_count, node => after.id_of(node))
  expect after.things.size == world.nodes().size
  for node in world.nodes() {
    id = ids[node]
    expect forecast.survivors[node]
      == if forecast.renamed.things.has(id) { id } else { "unknown{node}" }
    expect after.things[id].properties == forecast.renamed.expected(node, world, ids).properties
  }
}

// The program applies the script as the model did, and then has nothing to do, with `was` or
// without.
fn check_apply(planned: Script, files: Files, world: World, expected: Cloud) {
  after = runner.apply(planned, files.before, files.list).inventory
  expect after.resources == inventory_file.parse(expected.text()).resources
  saved = inventory_file.parse(inventory_file.text(after))
  for again in [files.wanted, declarations.parse(world.source(no_was))] {
    expect script.parse(compiler.compile(again, saved, files.list)).steps.is_empty()
  }
}

// Plans one change, and makes it in the cloud unless it's refused.
fn check_change(world: World, edit cloud: Cloud, namings: Namings = no_was) {
  cloud.backdate(namings)
  files = files_of(world, cloud, namings)
  forecast = forecast_of(world, cloud, namings) catch refusal {
    return check_refusal(files, refusal)
  }

  text = files.compile()
  planned = script.parse(text)
  check_beginning(text, planned.steps, world, forecast)
  cloud.run(planned.steps, world)
  check_outcome(cloud, world, forecast)
  check_apply(planned, files, world, cloud)
}

// Sets or removes a property without a plan. The value may hold the id of any node that exists.
fn Cloud.drift(edit self, node: Int, property: Int, expression: Expression, world: World) {
  var elsewhere = World { ..world, starts: no_starts }
  elsewhere.expressions[node][property] = expression
  for other in 0..node_count { elsewhere.is_dropped[other] = not @things.has(@id_of(other)) }

  ids = List.filled_by(node_count, other => @id_of(other))
  edit thing = @things.get(ids[node]) else return
  thing.properties.swap_remove("p{property}")
  if elsewhere.value(node, property) is some(value) {
    thing.properties["p{property}"] = filled(value.spelling(), ids)
  }
}

fn check_history(
  first: World,
  rounds: [[Edit; 2]; 4],
  namings: [Namings; 4],
  events: [[Event?; 6]; 4] = [[none; 6]; 4],
) {
  var world = first, cloud = Cloud {}

  // Nothing is fixed at first, so that any tangle can be built and then frozen.
  check_change(World { ..first, is_fixed: [[false; property_count]; 2] }, edit cloud)
  for round, edits in rounds {
    for change in edits {
      match change {
        :set(node, property, expression) => world.expressions[node][property] = expression
        :toggle_node(node) => world.is_dropped[node] = not world.is_dropped[node]
        :toggle_fixed(kind, property) => {
          edit is_fixed = world.is_fixed[Int(kind)][property]
          is_fixed = not is_fixed
        }
      }
    }

    for event in events[round].filter_map(event => event) {
      match event {
        :drift(node, property, expression) => cloud.drift(node, property, expression, world)
        :toggle_start(node, property) => {
          world.starts[node][property] = not world.starts[node][property]
        }
      }
    }

    check_change(world, edit cloud, namings[round])
  }
}

test "every script in a history keeps the rules" (first: World, rounds: [[Edit; 2]; 4]) {
  check_history(World { ..first, starts: no_starts }, rounds, [no_was; 4])
}

test "every script in a history with renames keeps the rules" (
  first: World,
  rounds: [[Edit; 2]; 4],
  namings: [Namings; 4],
) {
  check_history(World { ..first, starts: no_starts }, rounds, namings)
}

test "every script in a history with starting values and outside changes keeps the rules" (
  first: World,
  rounds: [[Edit; 2]; 4],
  namings: [Namings; 4],
  events: [[Event?; 6]; 4],
) {
  // Most references lead nowhere if nodes are dropped, so it also starts with all of them.
  for world in [first, World { ..first, is_dropped: [false; node_count] }] {
    check_history(world, rounds, namings, events)
  }
}

// A history seldom comes to this.
test "a plan that renames from names that are declared again keeps the rules" (world: World) {
  var cloud = Cloud {}
  first = World { ..world, is_dropped: [true, true, false, false] }
  check_change(World { ..first, is_fixed: [[false; property_count]; 2] }, edit cloud)

  namings: Namings = [:takes_over, :takes_over, :plain, :plain]
  check_change(World { ..world, is_dropped: [false; node_count] }, edit cloud, namings)
}

test "if only names change, there are only renames, which keep every id and property" (
  world: World,
  is_renamed: [Bool; node_count],
) {
  var cloud = Cloud {}
  check_change(World { ..world, is_fixed: [[false; property_count]; 2] }, edit cloud)
  var namings = no_was
  for node, is_due in is_renamed {
    if is_due { namings[node] = :due }
  }

  cloud.backdate(namings)

  Files { wanted, before, list } = files_of(world, cloud, namings)
  planned = script.parse(compiler.compile(wanted, before, list))
  expect planned.steps.all(step => step is :rename(_, _, _))
  expect planned.steps.size == world.nodes().count(node => is_renamed[node])

  after = runner.apply(planned, before, list).inventory
  expect after.last_number == before.last_number
  expect after.resources.map((id, resource) => (id, resource.properties))
    == before.resources.map((id, resource) => (id, resource.properties))
}
