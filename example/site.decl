# A small site: one network, a database, a web server and a DNS record.

network.main {
  name = "prod"
  cidr = "10.0.0.0/16"
}

subnet.apps {
  network = network.main.id
  name = "${network.main.name}-apps"
}

server.db {
  subnet = subnet.apps.id
  image = "postgres-17"
  port = 5432
}

server.web {
  subnet = subnet.apps.id
  image = "debian-12"
  size = "small"
  database = "postgres://${server.db.id}:${server.db.port}/shop"
}

dns.www {
  targets = [server.web.id]
  ttl = 300
}
