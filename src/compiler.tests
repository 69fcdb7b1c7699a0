import ./helpers { compiled }

test "running out of ids is a failure, and not a bug" {
  expect compiled(`x.a {}`, "last_id {Int.max_value()}") fails inventory.OutOfIds {}
}

test "a rehearsal notices a script that's refused, wrong or incomplete" {
  before = inventory_file.parse("")
  steps = each(
    "delete x.b @b",
    "create x.a \{ p = 2 }",
    "",
    `create x.a {}`,
    `create x.a { p = 1  q = 1 }`,
    `create x.a { p = 1 } create x.b {}`,
  )
  printed = script.parse("for inventory {inventory_file.fingerprint(before)} {steps} end")
  expect not rehearse(printed, declarations.parse(`x.a { p = 1 }`).layout, before, fixed.parse(""))
}

test "reading back notices a script that's unreadable, or isn't the plan" {
  plan = Plan(declarations.parse(`x.a { p = 1 }`), inventory_file.parse(""), fixed.parse(""))
  expect read_back(`for inventory 0 create x.a { p = 1 } end`, plan) is not none

  steps = each("create", "", `create x.a { p = "1" }`, `create x.a { p = 1 } delete x.a @a`)
  expect read_back("for inventory 0 {steps} end", plan) is none
}

test "reading back notices a rename that's wrong, missing or out of place" {
  declared = declarations.parse(`x.b was x.a {} x.c {}`)
  plan = Plan(declared, inventory_file.parse(`x.a @a {}`), fixed.parse(""))
  expect read_back(`for inventory 0 rename x.a @a to x.b create x.c {} end`, plan) is not none

  steps = each(
    `rename x.a @a to x.d create x.c {}`,
    `create x.c {}`,
    `create x.c {} rename x.a @a to x.b`,
  )
  expect read_back("for inventory 0 {steps} end", plan) is none
}
