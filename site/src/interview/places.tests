import time
import ./stamps { stamp }

test "every known place has a zone that can be chosen, and is found by its name and its code" {
  for place in known {
    expect zones.has(place.zone)
    expect named(place.code) == place and named(place.name) == place
  }
}

test "a search ignores case and accents, and puts a code first" {
  expect named(" sao paulo")?.code == "GRU"
  expect suggestions("los").map(place => place.name) == ["Lagos", "Los Angeles"]
  expect suggestions(" ").is_empty() and named("Lond") is none
}

fn city_of(place: Known) -> Text {
  if place.name == "Newark" { return "New York" }
  large: List<Text> = ["London", "New York", "Paris", "Tokyo", "Washington"]
  large.first_where(city => place.name.starts_with(city)) else place.name
}

test "two places share a city just if they're named for the same one" {
  for first in known {
    neighbors = known.filter(second => city_of(second) == city_of(first))
    expect known.filter(second => first.shares_city(second)) == neighbors
  }
}

// When the clocks went forward an hour in 2025, and when they went back.
table Season  | forward: Str | back: Str {
  steady      | ""           | ""
  american    | "2025-03-09" | "2025-11-02"
  european    | "2025-03-30" | "2025-10-26"
  israeli     | "2025-03-28" | "2025-10-26"
  egyptian    | "2025-04-25" | "2025-10-31"
  moroccan    | "2025-04-06" | "2025-02-23"
  chilean     | "2025-09-07" | "2025-04-06"
  australian  | "2025-10-05" | "2025-04-06"
  new_zealand | "2025-09-28" | "2025-04-06"
}

fn Season.is_forward(self, date: Str) -> Bool {
  if @forward <= @back { @forward <= date < @back } else { date < @back or date >= @forward }
}

// Each place's standard time in 2025, in minutes ahead of UTC. This is written by hand, and names
// no zone, so that it can't share a slip with places.csv.
const clocks: List<(Int, Season, Text)> = [
  (-600, :steady, "HNL"),
  (-540, :american, "ANC"),
  (-480, :american, "LAS LAX PDX SAN SEA SFO YVR"),
  (-420, :steady, "PHX"),
  (-420, :american, "DEN SLC YYC"),
  (-360, :steady, "MEX"),
  (-360, :american, "AUS BNA DFW IAH MSP MSY ORD"),
  (-300, :steady, "BOG CUN LIM PTY"),
  (-300, :american, "ATL BOS CLT DCA DTW EWR IAD JFK LGA MCO MIA PHL YOW YUL YYZ ZYP"),
  (-240, :american, "YHZ"),
  (-240, :chilean, "SCL"),
  (-210, :american, "YYT"),
  (-180, :steady, "EZE GIG GRU"),
  (0, :steady, "ACC KEF"),
  (0, :european, "BFS BRS DUB EDI FAO GLA LGW LHR LIS LPA LTN MAN OPO QQS STN TFS"),
  (0, :moroccan, "CMN RAK"),
  (60, :steady, "LOS"),
  (60, :european, "AGP AMS ARN BCN BER BRU BUD CDG CGN CPH DUS FCO FRA GVA HAM KRK"),
  (60, :european, "LYS MAD MRS MUC MXP NAP NCE ORY OSL PMI PRG VCE VIE WAW XPG ZRH"),
  (120, :steady, "CPT JNB"),
  (120, :european, "ATH HEL OTP"),
  (120, :israeli, "TLV"),
  (120, :egyptian, "CAI"),
  (180, :steady, "ADD DOH IST JED NBO RUH"),
  (240, :steady, "AUH DXB"),
  (300, :steady, "KHI"),
  (330, :steady, "BLR BOM CMB DEL MAA"),
  (345, :steady, "KTM"),
  (360, :steady, "DAC"),
  (420, :steady, "BKK CGK HAN HKT SGN"),
  (480, :steady, "CAN DPS HKG KUL MNL PEK PER PVG SIN TPE"),
  (540, :steady, "HND ICN KIX NRT"),
  (570, :australian, "ADL"),
  (600, :steady, "BNE"),
  (600, :australian, "MEL SYD"),
  (720, :steady, "NAN"),
  (720, :new_zealand, "AKL CHC"),
]

fn offset_at_noon(place: Known, date: Str) -> Int {
  stamp("{date} 12:00").resolve(place.zone).offset
}

test "every known place has the right time on every day of 2025" {
  new_year = time.Date.parse("2025-01-01") else panic("it's a date")
  for place in known {
    (standard, season, _) = clocks.first_where(clock => clock.2.contains(place.code))
      else panic("{place.code} has to be added to `clocks`")
    for day in 0..365 {
      date = "{time.Date.from_day_number(new_year.day_number() + day)}"
      expected = if season.is_forward(date) { standard + 60 } else { standard }
      expect (place.code, date, offset_at_noon(place, date)) == (place.code, date, expected)
    }
  }
}

fn hours_ahead(code: Str, date: Str) -> Int? { offset_at_noon(try named(code), date) / 60 }

// In 2025 these places had the same clocks as others, but in another year they didn't.
test hours_ahead {
  "CUN", "2014-01-15" => -6
  "IST", "2015-01-15" => 2
  "GRU", "2018-01-15" => -2
  "GIG", "2018-01-15" => -2
  "EZE", "2018-01-15" => -3
  "MEX", "2022-07-15" => -5
  "YVR", "2026-12-15" => -7
  "SEA", "2026-12-15" => -8
}
