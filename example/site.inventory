last_id 5

dns.www @dns-5 {
  targets = [@server-4]
  ttl = 300
}

network.main @network-1 {
  cidr = "10.0.0.0/16"
  name = "prod"
}

server.db @server-3 {
  image = "postgres-16"
  port = 5432
  subnet = @subnet-2
}

server.web @server-4 {
  database = "postgres://${@server-3}:5432/shop"
  image = "debian-12"
  size = "small"
  subnet = @subnet-2
}

subnet.apps @subnet-2 {
  name = "prod-apps"
  network = @network-1
}
