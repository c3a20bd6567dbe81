test "every known place has a zone that can be chosen, and is found by its name and its code" {
  for place in known {
    expect zones.has(place.zone)
    expect named(place.code) == place and named(place.name) == place
  }
}

test "a search ignores case and accents, and puts a code first" {
  expect named(" sao paulo")?.code == "GRU"
  expect suggestions("los").map(place => place.name) == ["Lagos", "Los Angeles"]
  expect suggestions(" ").is_empty() and named("Lond") is none
}

fn city_of(place: Known) -> Text {
  if place.name == "Newark" { return "New York" }
  large: List<Text> = ["London", "New York", "Paris", "Tokyo", "Washington"]
  large.first_where(city => place.name.starts_with(city)) else place.name
}

test "two places share a city just if they're named for the same one" {
  for first in known {
    neighbors = known.filter(second => city_of(second) == city_of(first))
    expect known.filter(second => first.shares_city(second)) == neighbors
  }
}
