import ./campaign { Region }
import ./journey { Stop, Stops }
import ./sample { sundered_coast }

// Regions A to D, along a road through a desert. No weather slows a party there in its first days.
fn desert() -> Campaign {
  regions = [("A", 0), ("B", 10), ("C", 14), ("D", 40)].map(((name, x)) => {
    Region { name, x: geometry.Distance(x), y: 0, band: :arid }
  })

  Campaign { ..sundered_coast(), regions, journeys: [] }
}

fn across_desert(stops: Stops, start: Day = 1) -> March {
  March(desert(), Journey { name: "Caravan", start: "{start}", stops })
}

// Each morning's leg, how much of it is covered, and what the party does.
fn diary(world: Campaign, march: March) -> List<Text> {
  march.mornings.map(morning => {
    leg = morning.place.leg
    ends = "{world.regions[leg.from].name}-{world.regions[leg.to].name}"
    "{ends} {morning.place.covered} {morning.activity.name}"
  })
}

fn diary_across_desert(stops: Stops) -> List<Text> { diary(desert(), across_desert(stops)) }

fn via_b_and_c(first: Stop, b: Stop = Stop { region: "B" }) -> List<Text> {
  diary_across_desert([first, b, Stop { region: "C" }, Stop { region: "D" }])
}

test "a party carries on past plain stops, however many, and halts at the last" {
  expect via_b_and_c(Stop { region: "A", pace: 15.5 })
    == ["A-B 0.0 full_pace", "C-D 1.5 full_pace", "C-D 17.0 full_pace", "C-D 26.0 arrived"]
  expect via_b_and_c(Stop { region: "A", pace: 1_000_000 })
    == ["A-B 0.0 full_pace", "C-D 26.0 arrived"]
}

test "a day that ends right at a stop begins the next leg" {
  expect via_b_and_c(Stop { region: "A", pace: 10 }) == [
    "A-B 0.0 full_pace",
    "B-C 0.0 full_pace",
    "C-D 6.0 full_pace",
    "C-D 16.0 full_pace",
    "C-D 26.0 arrived",
  ]
}

test "a stop with a pace ends the day's march, even if the pace is the same" {
  expect via_b_and_c(Stop { region: "A", pace: 25 }, Stop { region: "B", pace: 25 })
    == ["A-B 0.0 full_pace", "B-C 0.0 full_pace", "C-D 21.0 full_pace", "C-D 26.0 arrived"]
}

test "rest days begin with the first morning at a stop, and the first stop may have them" {
  expect via_b_and_c(Stop { region: "A", pace: 30, rest: 1 }, Stop { region: "B", rest: 2 }) == [
    "A-B 0.0 resting",
    "A-B 0.0 full_pace",
    "B-C 0.0 resting",
    "B-C 0.0 resting",
    "B-C 0.0 full_pace",
    "C-D 26.0 arrived",
  ]
}

// Heavy rain falls on Gullhaven on days 48 and 49.
fn out_of_gullhaven(first: Stop) -> List<Text> {
  stops = [first, Stop { region: "Elder Vale" }]
  diary(sundered_coast(), March(sundered_coast(), Journey { name: "Party", start: "48", stops }))
}

test "harsh weather halves the pace, rounded up to a tenth, but doesn't lengthen a rest" {
  expect out_of_gullhaven(Stop { region: "Gullhaven", pace: 0.3 })[..4] == [
    "Gullhaven-Elder Vale 0.0 half_pace",
    "Gullhaven-Elder Vale 0.2 half_pace",
    "Gullhaven-Elder Vale 0.4 full_pace",
    "Gullhaven-Elder Vale 0.7 full_pace",
  ]
  expect out_of_gullhaven(Stop { region: "Gullhaven", pace: 0.1, rest: 1 })[..3] == [
    "Gullhaven-Elder Vale 0.0 resting",
    "Gullhaven-Elder Vale 0.0 half_pace",
    "Gullhaven-Elder Vale 0.1 full_pace",
  ]
}

fn after_resting(rest: journey.RestDays, start: Day) -> March {
  across_desert([Stop { region: "A", pace: 1000, rest }, Stop { region: "B" }], start)
}

test "a journey may arrive on its 10,000th day, but no later" {
  expect after_resting(9998, -50).arrival() == 9949
  expect after_resting(each(9999, 10_000), -50) fails :too_long
}

test "a journey may arrive on the last day number, but no later" {
  expect after_resting(3, max_day - 4).arrival() == max_day
  expect after_resting(3, max_day - each(0..4)) fails :past_last_day
}
