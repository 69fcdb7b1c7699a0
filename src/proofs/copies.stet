// Two records of the same sources count as the same value.
part of copies

pub proof fn records_agree(a: Properties<Address>, b: Properties<Address>) {
  require not a.has(copies_from) or is_record(a[copies_from])
  require not b.has(copies_from) or is_record(b[copies_from])
  require every source: Address { is_recorded(source, a) == is_recorded(source, b) }
  claim a.has(copies_from) == b.has(copies_from)
  claim if a.has(copies_from) { values.is_same(copies_from, a[copies_from], b[copies_from]) }

  record_is_within(a, b)
  record_is_within(b, a)
}

proof fn record_is_within(a: Properties<Address>, b: Properties<Address>) {
  require not a.has(copies_from) or is_record(a[copies_from])
  require not b.has(copies_from) or is_record(b[copies_from])
  require every source: Address { is_recorded(source, a) == is_recorded(source, b) }
  claim if a.get(copies_from) is some(:list(first)) {
    b.get(copies_from) is some(:list(second))
      and first.size <= second.size
      and every item in first { second.has(item) }
  }

  if a.get(copies_from) is some(:list(first)) {
    prove every item in first {
      item is :string([:link(source)]) and item.mentions(source) and is_recorded(source, a)
    }

    if b.get(copies_from) is some(:list(second)) { pigeonhole(first, item => item, second) }
  }
}
