import ./declarations
import ./helpers { mistake }

const sample = """
  last_id 9

  network.main @net-a1 \{}

  server.web @server-4 \{
    network = @net-a1
    ports = [80, 443]
    url = "http://$\{@server-4}/"
  }

  """

test "an inventory is written as it was read" {
  expect text(parse(sample)) == sample
  expect text(parse("")) == "last_id 0\n"
}

test "an inventory's layout is that of the declarations which would build it" {
  declared = `network.main {}`
    + `server.web { network = network.main.id  ports = [80, 443]  url = "http://${server.web.id}/" }`
  expect parse(sample).layout() == declarations.parse(declared).layout
  expect parse(sample).ids().map((address, id) => "{address} {id}")
    == ["network.main @net-a1", "server.web @server-4"]
}

test "new ids start after those in a file that was written by hand" {
  expect parse("server.a @server-41 \{} server.b @i-900f \{}").last_number == 41
  expect parse("server.a @server-41 \{} server.b @i-900 \{}").last_number == 900
  expect parse("server.a {each("@vm7", "@42", "@x_9")} \{}").last_number == 0
}

test "the check before a save notices a text that's unreadable, or reads as another inventory" {
  expect reads_as(sample, parse(sample))

  (was, now) = each(("443", `"443"`), ("net-a1", "net-a2"), ("last_id 9", "last_id 8"), ("]", ""))
  expect not reads_as(sample.replace(was, now), parse(sample))
}

test "the fingerprint depends on the contents alone" {
  original = fingerprint(parse(sample))
  shuffled = `last_id 9 server.web @server-4 { ports=[80,443] url="http://${@server-4}/"`
    + ` network=@net-a1 } network.main @net-a1 {} # a comment`
  expect fingerprint(parse(shuffled)) == original

  (was, now) = each(("443", "444"), ("net-a1", "net-a2"), ("last_id 9", "last_id 10"), ("web", "w"))
  expect fingerprint(parse(sample.replace(was, now))) != original
}

test "a mistake is reported where it is" {
  expect mistake(parse, "x.a @1 \{}\nx.a @2 \{}") == "2:1: x.a is listed twice"
  expect mistake(parse, "x.a @1 \{}\nx.b @1 \{}") == "2:1: two resources have the id @1"
  expect mistake(parse, `x.a @1 { p = [@1, @2] }`) == "1:19: no resource has the id @2"
  expect mistake(parse, `x.a { p = 1 }`) == "1:5: expected an id, as in @server-1"
}
