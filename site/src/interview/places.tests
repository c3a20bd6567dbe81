test "every known place has a zone that can be chosen, and is found by its name and its code" {
  for place in known {
    expect zones.has(place.zone)
    expect named(place.code) == place and named(place.name) == place
  }
}

test "a search ignores case and accents, and puts a code first" {
  expect named(" sao paulo")?.code == "GRU"
  expect suggestions("los").map(place => place.name) == ["Lagos", "Los Angeles"]
  expect suggestions(" ").is_empty() and named("Lond") is none
}
