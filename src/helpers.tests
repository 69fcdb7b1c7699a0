// What the tests of several modules share. Those that run the command use main.tests instead.
import scan
import ./compiler
import ./declarations { Declarations }
import ./fixed
import ./inventory_file
import ./runner
import ./script

pub const network_entries = "network.cidr subnet.network"

// Returns the mistake that `parse` finds in the text, after its line and column.
pub fn mistake<T: Owned>(parse: fn(Str) -> T fails scan.ParseError, text: Str) -> Text {
  _ = parse(text) catch e { return "{e.line}:{e.column}: {e.message}" }
  "no mistake"
}

// Returns the script without its fingerprint's line. `entries` is the fixed list.
pub fn compiled(declared: Str, existing: Str, entries: Str = network_entries) -> Text {
  list = fixed.parse(entries)
  text = compiler.compile(declarations.parse(declared), inventory_file.parse(existing), list)
  text.lines().filter(line => not line.starts_with("for inventory")).join("\n")
}

// A script, the log of applying it, and the inventory's file afterward.
pub data Converged { script: Text, log: List<Text>, saved: Text }

// Plans and applies a change, and checks that planning again gives no steps.
pub fn converge(declared: Declarations, existing: Str, entries: Str = "") -> Converged {
  list = fixed.parse(entries)
  text = compiler.compile(declared, inventory_file.parse(existing), list)
  applied = runner.apply_to_file(script.parse(text), existing, list)
  again = compiler.compile(declared, inventory_file.parse(applied.contents), list)
  expect again.starts_with("# No steps") and script.parse(again).steps.is_empty()
  Converged { script: text, log: applied.log, saved: applied.contents }
}

// Converges on each version of the declarations in turn, from nothing, and returns the last result.
pub fn converge_in_turn(versions: [Text], entries: Str = "") -> Converged {
  var last = Converged { script: "", log: [], saved: "" }
  for declared in versions {
    last = converge(declarations.parse(declared), last.saved, entries)
  }

  last
}
