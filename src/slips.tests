test is_slip {
  "server.image", "server.images" => true
  "server.image", "sever.image"   => true
  "server.image", "Server.image"  => true
  "server.image", "server.imgae"  => true
  "server.image", "serve.rimage"  => true
  "server.image", "server.image"  => false
  "server.image", "server.imgea"  => false
  "server.image", "server.igame"  => false
  "server.image", "sever.images"  => false
}

const letters: List<Text> = ["A", "a", "b"]

// Makes every slip that the spelling allows.
fn misspellings(spelling: Str) -> Set<Text> {
  var made = Set<Text>()
  for at in 0..=spelling.size {
    (start, rest) = (spelling[..at], spelling[at..])
    for letter in letters {
      made.add("{start}{letter}{rest}")
      if rest.size >= 1 { made.add("{start}{letter}{rest[1..]}") }
    }

    if rest.size >= 1 { made.add("{start}{rest[1..]}") }
    if rest.size >= 2 { made.add("{start}{rest[1..2]}{rest[..1]}{rest[2..]}") }
  }

  made.swap_remove(spelling)
  made
}

test "among all spellings of up to five letters, the pairs are just those that a slip makes" {
  var all: List<Text> = [""], expected = List<(Text, Text)>()
  for _ in 0..5 {
    all = all.flat_map(start => letters.map(letter => start + letter))
    all.push("")
  }

  for spelling in all.sorted() {
    for other in misspellings(spelling).keys().sorted() {
      if all.has(other) { expected.push((spelling, other)) }
    }
  }

  expect pairs(all, all) == expected
}

test "a slip is found anywhere in a long spelling" {
  spelling = "load_balancer.health_check_interval_in_seconds"
  others = misspellings(spelling).keys()
  expect pairs([spelling], others).map(pair => pair.1) == others.sorted()
  expect pairs([spelling], []).is_empty() and pairs([], others).is_empty()
}
