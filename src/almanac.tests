import codec
import sha256
import ./campaign { Region }
import ./climate { Band }
import ./helpers { unpadded }
import ./journey
import ./sample { sundered_coast }

// This campaign has every band, leaves no setting at its default, and is crowded enough for the
// limit to apply.
const patchwork_source: [u8] = embed "pinned/patchwork.json"
const patchwork_almanac: [u8] = embed "pinned/patchwork.txt"

fn printed(book: Almanac, first: Day, last: Day) -> Text {
  var text = List<u8>()
  book.write(first, last, piece => text.extend(piece))
  text.into_text() else panic("an almanac is UTF-8")
}

fn text_of(region_names: [Text], first: Day, last: Day) -> Text {
  printed(Almanac(sundered_coast(), region_names), first, last)
}

fn digest_of(world: Campaign, first: Day, last: Day) -> Text {
  codec.hex(sha256.sha256(printed(Almanac(world, []), first, last)))
}

// This pins the weather of a seed. A change that breaks it rewrites every campaign that's under
// way.
test "the chosen regions are listed for each day, in the order asked" {
  expect text_of(["crow pass", "Gullhaven", "Crow Pass"], 48, 50) == """
    The Sundered Coast, seed 20

    3 Thaw 1492 (day 48)
      Crow Pass   -6.6°C  cloudy    63%  dry                 breeze S 18 km/h
      Gullhaven    8.7°C  overcast 100%  heavy rain 21.8 mm  wind SW 52 km/h

    4 Thaw 1492 (day 49)
      Crow Pass   -4.1°C  overcast 100%  snow 6.4 cm         wind S 46 km/h
      Gullhaven    4.5°C  overcast 100%  heavy rain 25.7 mm  wind W 32 km/h

    5 Thaw 1492 (day 50)
      Crow Pass  -10.6°C  overcast 100%  heavy snow 21.7 cm  breeze SW 18 km/h
      Gullhaven    3.0°C  overcast 100%  rain 12.6 mm        wind NW 38 km/h

    """
}

test "a seed gives the year that it always gave, in every band" {
  expect printed(Almanac(campaign.parse(patchwork_source), []), -1, 9) == patchwork_almanac.utf8()
}

// A small change to the model may show on only a few days. To see which, compare what the old build
// and the new one print for these spans.
test "a seed gives the long almanacs that it always gave" {
  expect digest_of(sundered_coast(), -1804, 1805)
    == "0aeec14a772d20a7dc58eb2183ac9587bcf102de146bc3ee11800b5b4440fbfa"
  expect digest_of(campaign.parse(patchwork_source), 999_999_001, 1_000_000_000)
    == "ff8523fc79d2f0a05c69ee8ea1aab5e99e9ac508d5f496c50a711c75ba905d0f"
}

test "a region that isn't in the campaign is refused" {
  expect Almanac(sundered_coast(), ["Gullhaven", "Atlantis"]) fails selection.UnknownName {
    kind: :region,
    name: "Atlantis",
    ..,
  }
}

test "a region's weather doesn't depend on what else is shown" (
  day: Day,
  region: u8,
  days_before: u8,
) {
  first = Day.of(day - Int(days_before % 5)) else return
  name = sundered_coast().regions[region % 8].name
  alone = text_of([name], day, day).lines().last() else panic("there's a row")
  whole = text_of([], first, day).lines()
  expect whole.last_items(8)[region % 8].words().list() == alone.words().list()
}

// Leaving a region out of this campaign would change its neighbours' temperatures.
test "any choice of regions and days shows rows of the whole almanac, once each and as asked" (
  picks: List<u8>,
  start: u8,
  length: u8,
) {
  patchwork = campaign.parse(patchwork_source)
  asked = picks.map(pick => Int(pick % 6))
  shown = if asked.is_empty() { List.filled_by(6, i => i) } else { Set.of(asked).keys() }
  first = Int(start % 11) - 1
  last = min(first + Int(length % 4), 9)

  // After the title, each of the days from -1 has a blank line, a heading and six rows.
  whole = patchwork_almanac.utf8_lossy()
  lines = whole.lines()
  var expected: List<Str> = [lines[0]]
  for day in first..=last {
    entry = lines[1 + 8 * (day + 1)..]
    expected.extend(entry[..2])
    for i in shown { expected.push(entry[2 + i]) }
  }

  text = printed(Almanac(patchwork, asked.map(i => patchwork.regions[i].name)), first, last)
  expect text.lines().map(unpadded) == expected.map(unpadded)
}

test "names are padded by their width on the screen" {
  text = printed(Almanac(campaign.parse(patchwork_source), ["高山", "TAÏGA"]), 1, 1)
  expect text.contains("\n  高山     2.1°C") and text.contains("\n  Taïga    8.0°C")
}

test "the wind stays in its column beside 100 mm of rain" {
  expect text_of(["Glass Waste", "Fever Isles"], 4181, 4181).lines().last_items(2) == [
    "  Glass Waste   33.3°C  clear      0%  dry                 breeze W 7 km/h",
    "  Fever Isles   26.6°C  overcast 100%  heavy rain 109.7 mm breeze N 16 km/h",
  ]
}

// The screen columns of a row's degree sign, its percent sign and its wind.
fn columns_of(row: Str) -> List<Int> {
  wind = row.words().first_where(word => ["calm", "breeze", "wind", "gale", "storm"].has(word))
    else panic("a row has a wind")
  ["°", "%", " {wind}"].map(mark => unicode.display_width(row.cut_text(mark).0))
}

// The ends of the terrain's ranges give the widest figures.
test "the columns line up in any climate, all year round" (seed: u64) {
  set_time_limit(120s)
  region = Region {
    name: "Here",
    x: 0,
    y: 0,
    elevation: each(-10_000.0, 0.0, 20_000.0),
    coast: each(0.0, 1.0),
    band: each(Band.all),
  }

  book =
    Almanac(Campaign { ..sundered_coast(), seed, regions: [region] }, [], units: each(Units.all))
  for line in printed(book, 1, 361).lines() {
    if line.starts_with("  Here") { expect columns_of(line) == [13, 29, 51] }
  }
}

test "a party's place and weather don't depend on what else is shown" (
  seed: u64,
  picks: List<u8>,
  days_in: u8,
) {
  world = Campaign { ..sundered_coast(), seed, max_degrees_per_unit: 0.02 }
  march = March(world, world.journeys[0])
  whole = printed(Almanac(world, [], march), march.start, march.arrival())

  // After the title, each day has a blank line, a heading and the party's two lines.
  elapsed = Int(days_in) % march.mornings.size
  day = march.start + elapsed
  part = printed(Almanac(world, picks.map(pick => world.regions[pick % 8].name), march), day, day)
  expect part.lines()[1..5].map(unpadded) == whole.lines()[1 + 4 * elapsed..][..4].map(unpadded)
}

test "a region's row is padded to a party's longer name" {
  world = sundered_coast()
  march = March(world, journey.Journey { ..world.journeys[0], name: "高山 Expedition" })
  lines = printed(Almanac(world, ["Wolfpine"], march), 48, 48).lines()
  expect lines[3].starts_with("  高山 Expedition    8.7°C")
  expect columns_of(lines[5]) == columns_of(lines[3])
}
