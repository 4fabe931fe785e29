import ./samples { moment }

fn agent(fields: Str) -> Agent {
  json.decode_strict<Agent>(`{"languages": ["en", "ES"]` + fields + "}")
}

fn wall(text: Str) -> zone.LocalTime { zone.LocalTime.read(text) else panic("not a local time") }

// 4 January 2027 is a Monday.
test "a shift includes its start but not its end" {
  ana = agent(`, "hours": [{"days": ["mon", "wed"], "from": "09:00", "until": "17:00"}]`)
  expect ana.is_in_hours(wall(each("2027-01-04T09:00:00", "2027-01-06T16:59:59")))
  for off in ["2027-01-04T08:59:59", "2027-01-04T17:00:00", "2027-01-05T12:00:00"] {
    expect not ana.is_in_hours(wall(off))
  }
}

test "a night shift runs into the next day, even from Sunday to Monday" {
  ana = agent(`, "hours": [{"days": ["sun"], "from": "22:00", "until": "02:00"}]`)
  expect ana.is_in_hours(wall(each("2027-01-03T22:00:00", "2027-01-04T01:59:59")))
  for off in ["2027-01-03T01:00:00", "2027-01-04T02:00:00", "2027-01-04T23:00:00"] {
    expect not ana.is_in_hours(wall(off))
  }
}

test "a shift from midnight to midnight is the whole day" {
  ana = agent(`, "hours": [{"days": ["mon"], "from": "00:00", "until": "00:00"}]`)
  expect ana.is_in_hours(wall(each("2027-01-04T00:00:00", "2027-01-04T23:59:59")))
  expect not ana.is_in_hours(wall("2027-01-05T00:00:00"))
}

test "no hours means any time, and an empty list means never" {
  expect agent("").is_in_hours(wall("2027-01-03T03:00:00"))
  expect not agent(`, "hours": []`).is_in_hours(wall("2027-01-04T12:00:00"))
}

test "an outage is time away, but only a pause is a pause" {
  kind = each("pause", "outage")
  span = `"from": "2027-01-04T00:00:00Z", "until": "2027-01-05T00:00:00Z"`
  ana = agent(", \"absences\": [\{\"kind\": \"{kind}\", {span}}]")
  start = moment("2027-01-04T00:00:00Z")
  expect ana.is_away(start) and ana.is_paused(start) == (kind == "pause")
  for outside in [start - 1ms, start + 24h] {
    expect not ana.is_away(outside) and not ana.is_paused(outside)
  }
}

test "languages match in any case" {
  ana = agent("")
  expect ana.speaks("es") and ana.speaks("EN") and ana.speaks(none) and not ana.speaks("vi")
}

test "a language's accented letters match in any case too" {
  ana = Agent { languages: ["Español", "Русский"] }
  expect ana.speaks("ESPAÑOL") and ana.speaks("русский") and not ana.speaks("Espanol")
}

test "an accented letter matches whether it's written as one character or two" {
  ana = Agent { languages: [each("Espa\u{f1}ol", "Espan\u{303}ol")] }
  expect ana.speaks(each("ESPA\u{d1}OL", "ESPAN\u{303}OL")) and not ana.speaks("Espanol")
}

test "a negative cap and a backward absence are refused" {
  expect agent(`, "daily_cap": -1`) fails json.Error { path: "daily_cap", .. }
  span = `"from": "2027-01-05T00:00:00Z", "until": "2027-01-04T00:00:00Z"`
  expect agent(", \"absences\": [\{\"kind\": \"pause\", {span}}]") fails json.Error { .. }
}
