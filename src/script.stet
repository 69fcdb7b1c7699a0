// A script: the steps that a plan comes to, as text that's reviewed and then applied.
import scan { Scanner }
import ./syntax
import ./values { Address, Id, Properties, Value }

// A placeholder stands for the id that an earlier `create` of that address gave out.
pub type Handle = known(Id) | placeholder(Address)

pub Handle is Shown {
  fn text(self) -> Text {
    match self {
      :known(id) => "{id}"
      :placeholder(address) => "<{address}.id>"
    }
  }
}

pub type Change = set(Value<Handle>) | unset

pub type Changes = Map<Text, Change>

pub type Step =
  | create(address: Address, properties: Properties<Handle>)
  | update(address: Address, target: Handle, changes: Changes)
  | delete(address: Address, id: Id)
  | rename(address: Address, id: Id, to: Address)

// The fingerprint is that of the inventory which the steps were planned for.
pub data Script { fingerprint: Text, steps: List<Step> }

// This is also true if it has no steps.
pub spec fn Script.only_renames(self) -> Bool {
  every step in @steps { step is :rename(_, _, _) }
}

pub fn Step.address(self) -> Address {
  match self {
    :create(address, _) | :update(address, _, _) | :delete(address, _) => address
    :rename(address, _, _) => address
  }
}

pub fn Step.heading(self) -> Text {
  match self {
    :create(address, _) => "create {address}"
    :update(address, target, _) => "update {address} {target}"
    :delete(address, id) => "delete {address} {id}"
    :rename(address, id, to) => "rename {address} {id} to {to}"
  }
}

// Comments for the reviewer: one above a step, and one beside any of its properties.
pub data Remarks { above: Text = "", beside: Map<Text, Text> = Map() }

fn step_text(step: Step, remarks: Remarks) -> Text {
  above = if remarks.above.is_empty() { "" } else { "# {remarks.above}\n" }
  entries = match step {
    :create(_, properties) => properties.map((name, value) => (name, syntax.value_text(value)))
    :update(_, _, changes) => changes.map((name, change) => {
      (name, if change is :set(value) { syntax.value_text(value) } else { "unset" })
    })
    :delete(_, _) | :rename(_, _, _) => return "{above}{step.heading()}\n"
  }

  var unused = copy remarks.beside, lines = List<Text>()
  for (name, value) in entries {
    comment = if unused.swap_remove(name) is some(remark) { "  # {remark}" } else { "" }
    lines.push("{name} = {value}{comment}")
  }

  for name, remark in unused { lines.push("# no {name} ({remark})") }
  above + syntax.block_text(step.heading(), lines)
}

// `remarks` is given each step's position. The last line shows that a script wasn't cut short.
pub fn Script.text(self, remarks: fn(Int) -> Remarks) -> Text {
  var out = "for inventory {@fingerprint}\n"
  for at, step in @steps { out.add("\n{step_text(step, remarks(at))}") }
  out + "\nend\n"
}

pub fn parse(text: Str) -> Script {
  var input = syntax.start(text), steps = List<Step>()
  if not syntax.eat_keyword(edit input, "for") or not syntax.eat_keyword(edit input, "inventory") {
    fail input.error("expected a script, which begins with `for inventory`")
  }

  _ = input.skip_to_token()
  fingerprint = syntax.read_name(edit input, "the inventory's fingerprint")
  while not syntax.eat_keyword(edit input, "end") { steps.push(read_step(edit input)) }
  input.expect_end()
  Script { fingerprint, steps }
}

fn read_step(edit input: Scanner) -> Step {
  if input.is_at_end() { fail input.error("the script is cut short: it has no `end`") }

  if syntax.eat_keyword(edit input, "create") {
    address = syntax.read_address(edit input)
    :create(address, syntax.read_properties(edit input, (edit rest) => read_handle(edit rest)))
  } else if syntax.eat_keyword(edit input, "update") {
    address = syntax.read_address(edit input)
    target = read_handle(edit input)
    :update(address, target, syntax.read_block(edit input, (edit rest) => read_change(edit rest)))
  } else if syntax.eat_keyword(edit input, "delete") {
    address = syntax.read_address(edit input)
    :delete(address, syntax.read_id(edit input))
  } else if syntax.eat_keyword(edit input, "rename") {
    address = syntax.read_address(edit input)
    id = syntax.read_id(edit input)
    if not syntax.eat_keyword(edit input, "to") { fail input.error("expected `to` and a new name") }
    :rename(address, id, syntax.read_address(edit input))
  } else {
    fail input.error("expected create, update, delete, rename or end")
  }
}

fn read_change(edit input: Scanner) -> Change {
  if syntax.eat_keyword(edit input, "unset") { return :unset }
  :set(syntax.read_value(edit input, (edit rest) => read_handle(edit rest)))
}

fn read_handle(edit input: Scanner) -> Handle {
  if not input.eat_token("<") {
    return :known(syntax.read_id(edit input, "an id or a placeholder, as in <server.web.id>"))
  }

  address = syntax.read_address(edit input)
  if not input.eat(".id>") { fail input.error("expected .id> to end the placeholder") }
  :placeholder(address)
}
