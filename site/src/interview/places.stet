// The airports and stations whose time zones the page knows. Any other place is given one by hand.
import csv
import text_search
import tzdata

pub data Known { name: Text, code: Text, zone: Text }
Known is csv.Csv

const listing: Str = embed "places.csv"
const known: List<Known> = csv.decode<Known>(listing, ',')
const max_suggestions = 7

// The place that has exactly this name or code.
pub fn named(typed: Str) -> Known? {
  wanted = text_search.fold(typed.trim())
  known.first_where(
    place => text_search.fold(place.name) == wanted or text_search.fold(place.code) == wanted
  )
}

// A traveler can come into one of a city's airports or stations, and leave from another.
const cities: List<List<Text>> = [
  ["LGW", "LHR", "LTN", "QQS", "STN"],
  ["EWR", "JFK", "LGA", "ZYP"],
  ["CDG", "ORY", "XPG"],
  ["HND", "NRT"],
  ["DCA", "IAD"],
]

pub fn Known.shares_city(self, other: Known) -> Bool {
  self == other or cities.any(codes => codes.has(@code) and codes.has(other.code))
}

// A matching code comes first, and then the names that begin as typed.
pub fn suggestions(typed: Str) -> List<Known> {
  wanted = text_search.fold(typed.trim())
  if wanted.is_empty() { return [] }

  code = wanted.upper_ascii()
  var found = known.filter(place => place.code == code or text_search.contains(place.name, wanted))
  found.sort_by(place => (place.code != code, not text_search.fold(place.name).starts_with(wanted)))
  found.truncate(max_suggestions)
  found
}

const regions: List<Text> = [
  "Africa", "America", "Antarctica", "Arctic", "Asia", "Atlantic", "Australia", "Europe", "Indian",
  "Pacific",
]

pub const zones: List<Text> =
  tzdata.names().filter(name => regions.has(name.cut('/').0)).sorted_by(zone_city)

// "America/New_York" gives "New York".
pub fn zone_city(zone: Str) -> Text { (zone.cut_last('/').1 else zone).replace("_", " ") }
