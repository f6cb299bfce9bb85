fn load_from(shares: [u8; 8]) -> Load {
  var contents: Contents = ship.no_load
  for at, place in Compartment.all { contents[at] = place.capacity * shares[at] / 255 }
  contents
}

test "a profile that's reloaded is the same as a new one" (loads: List<[u8; 8]>) {
  var profile = Profile.new(ship.no_load)
  for shares in loads {
    profile.reload(load_from(shares))
    expect profile == Profile.new(load_from(shares))
  }
}
