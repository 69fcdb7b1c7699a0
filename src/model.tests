// Runs histories of edits through the compiler, and judges each script against a slow model that's
// written from SPEC.md. The model keeps values as plain text, and finds references by searching it.
import ./compiler
import ./declarations
import ./fixed
import ./inventory_file
import ./planner
import ./runner
import ./script { Step }
import ./syntax

const node_count = 4
const property_count = 3

type Node = Int where 0 <= it < node_count
type Property = Int where 0 <= it < property_count

type Expression =
  | absent
  | flag(Bool)
  | id(Node)
  | url(Node)
  | pair(Node, Node)
  | same(Node, Property)

data World {
  is_dropped: [Bool; node_count],
  is_fixed: [Bool; property_count],
  expressions: [[Expression; property_count]; node_count],
}

type Edit = set(Node, Property, Expression) | toggle_node(Node) | toggle_fixed(Property)

// Returns a property's value, with #N# for node N's id. One that leads nowhere isn't declared.
fn World.value(self, node: Int, property: Int, depth: Int = 0) -> Text? {
  if @is_dropped[node] or depth > node_count * property_count { return none }
  match @expressions[node][property] {
    :absent => none
    :flag(flag) => "{flag}"
    :id(a) => if @is_dropped[a] { none } else { "#{a}#" }
    :url(a) => if @is_dropped[a] { none } else { "\"at $\{#{a}#}\"" }
    :pair(a, b) => if @is_dropped[a] or @is_dropped[b] { none } else { "[#{a}#, #{b}#]" }
    :same(a, other) => @value(a, other, depth + 1)
  }
}

// Fills in each #N# with `ids[N]`.
fn filled(value: Str, ids: [Text]) -> Text {
  var text: Text = value
  for node, id in ids { text = text.replace("#{node}#", id) }
  text
}

fn World.nodes(self) -> List<Int> {
  List.filled_by(node_count, node => node).filter(node => not @is_dropped[node])
}

fn World.properties(self, node: Int, ids: [Text]) -> Map<Text, Text> {
  var properties = Map<Text, Text>()
  for property in 0..property_count {
    if @value(node, property) is some(value) { properties["p{property}"] = filled(value, ids) }
  }

  properties
}

fn World.source(self) -> Text {
  var text = ""
  for node in @nodes() {
    var properties = @properties(node, List.filled_by(node_count, other => "x.n{other}.id"))
    for property, expression in @expressions[node] {
      if expression is :same(a, other) and properties.has("p{property}") {
        properties["p{property}"] = "x.n{a}.p{other}"
      }
    }

    text.add("x.n{node} \{ {properties.map((name, value) => "{name} = {value}").join(" ")} }\n")
  }

  text
}

fn World.fixed_names(self) -> List<Text> {
  List.filled_by(property_count, at => at).filter(at => @is_fixed[at]).map(at => "p{at}")
}

data Thing { name: Text, properties: Map<Text, Text> }

// Every id has four digits, so none is part of another.
data Cloud { things: Map<Text, Thing> = Map(), last_id: Int = 1000 }

fn Cloud.id_of(self, node: Int) -> Text {
  @things.keys().first_where(id => @things[id].name == "x.n{node}") else "unknown{node}"
}

// The id that each node will have, or "unknownN" if it has to be created first.
fn surviving_ids(world: World, cloud: Cloud) -> List<Text> {
  var ids = List.filled_by(node_count, node => cloud.id_of(node))
  for _ in 0..node_count {
    for node in world.nodes() {
      thing = cloud.things.get(ids[node]) else continue
      wanted = world.properties(node, ids)
      if world.fixed_names().any(name => wanted.get(name) != thing.properties.get(name)) {
        ids[node] = "unknown{node}"
      }
    }
  }

  ids
}

// Whether, however many are taken away, these are left holding each other's ids in fixed
// properties.
fn are_stuck(take holders: Map<Text, Map<Text, Text>>, fixed_names: [Text]) -> Bool {
  for _ in 0..node_count {
    ids = holders.keys()
    holders.retain((_, properties) => properties.any((name, value) => {
      fixed_names.has(name) and ids.any(id => value.contains(id))
    }))
  }

  not holders.is_empty()
}

fn is_impossible(world: World, cloud: Cloud, ids: [Text]) -> Bool {
  var unborn = Map<Text, Map<Text, Text>>(), doomed = Map<Text, Map<Text, Text>>()
  for node in world.nodes() {
    if not cloud.things.has(ids[node]) { unborn[ids[node]] = world.properties(node, ids) }
  }

  for id, thing in cloud.things {
    if world.nodes().any(node => ids[node] == id) { continue }
    doomed[id] = Map.of_pairs(thing.properties.map((name, value) => (name, value.replace(id, ""))))
  }

  are_stuck(unborn, world.fixed_names()) or are_stuck(doomed, world.fixed_names())
}

fn bound(text: Str, placeholders: Map<Text, Text>) -> Text {
  var out: Text = text
  for placeholder, id in placeholders { out = out.replace(placeholder, id) }
  expect not out.contains("<")  // No id is used before it's created.
  out
}

fn Cloud.run(edit self, steps: [Step], fixed_names: [Text]) {
  var placeholders = Map<Text, Text>()
  for step in steps {
    match step {
      :create(address, properties) => {
        pairs =
          properties.map((name, value) => (name, bound(syntax.value_text(value), placeholders)))
        @last_id += 1
        @things["@x-{@last_id}"] = Thing { name: "{address}", properties: Map.of_pairs(pairs) }
        placeholders["<{address}.id>"] = "@x-{@last_id}"
      }
      :update(_, target, changes) => {
        edit thing = @things[bound("{target}", placeholders)]
        expect not changes.is_empty()
        for name, change in changes {
          expect not fixed_names.has(name)
          was = thing.properties.swap_remove(name)
          if change is :set(value) {
            thing.properties[name] = bound(syntax.value_text(value), placeholders)
          }

          expect thing.properties.get(name) != was
        }
      }
      :delete(_, id) => {
        expect @things.swap_remove("{id}") is not none
        expect @things.all(
          (_, thing) => thing.properties.all((_, value) => not value.contains("{id}"))
        )
      }
    }
  }
}

fn Cloud.text(self) -> Text {
  blocks = @things.map((id, thing) => {
    "{thing.name} {id} \{ {thing.properties.map((name, value) => "{name} = {value}").join(" ")} }"
  })

  "last_id {@last_id}\n{blocks.join("\n")}"
}

fn check_change(world: World, edit cloud: Cloud) {
  wanted = declarations.parse(world.source())
  list = fixed.parse(world.fixed_names().map(name => "x.{name}").join("\n"))
  before = inventory_file.parse(cloud.text())
  survivors = surviving_ids(world, cloud)
  if is_impossible(world, cloud, survivors) {
    expect compiler.compile(wanted, before, list) fails planner.Impossible(_)
    return
  }

  planned = script.parse(compiler.compile(wanted, before, list))
  cloud.run(planned.steps, world.fixed_names())

  // Exactly the resources that could survive did, and everything is as declared.
  ids = List.filled_by(node_count, node => cloud.id_of(node))
  expect cloud.things.size == world.nodes().size
  for node in world.nodes() {
    expect survivors[node]
      == if before.resources.any((id, _) => "{id}" == ids[node]) {
        ids[node]
      } else {
        "unknown{node}"
      }

    expect cloud.things[ids[node]].properties == world.properties(node, ids)
  }

  after = runner.apply(planned, before, list).inventory
  expect after.resources == inventory_file.parse(cloud.text()).resources
  saved = inventory_file.parse(inventory_file.text(after))
  expect script.parse(compiler.compile(wanted, saved, list)).steps.is_empty()
}

test "every script in a history keeps the rules" (first: World, rounds: [[Edit; 2]; 4]) {
  var world = first, cloud = Cloud {}

  // Nothing is fixed at first, so that any tangle can be built and then frozen.
  check_change(World { ..first, is_fixed: [false; property_count] }, edit cloud)
  for edits in rounds {
    for change in edits {
      match change {
        :set(node, property, expression) => world.expressions[node][property] = expression
        :toggle_node(node) => world.is_dropped[node] = not world.is_dropped[node]
        :toggle_fixed(property) => world.is_fixed[property] = not world.is_fixed[property]
      }
    }

    check_change(world, edit cloud)
  }
}
