# The properties that can't be changed in place.
network.cidr
subnet.network
server.subnet
server.image
