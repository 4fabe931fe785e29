{
  "month": "2027-01",
  "time_zone": "America/Chicago",
  "grades": {"hot": 5, "cold": 1},
  "neighborhoods": {
    "Downtown": ["78701", "78702"],
    "Eastside": ["78702", "78721"]
  },
  "agents": {
    "Ana": {
      "languages": ["en", "es"],
      "hours": [{"days": ["mon", "tue", "wed", "thu", "fri"], "from": "09:00", "until": "18:00"}],
      "daily_cap": 2
    },
    "Ben": {
      "languages": ["en"],
      "absences": [
        {"kind": "pause", "from": "2027-01-06T00:00:00-06:00", "until": "2027-01-08T00:00:00-06:00"}
      ]
    },
    "Cy": {"languages": ["en", "vi"], "daily_cap": 3}
  },
  "shares": [
    {"agent": "Ana", "neighborhood": "Downtown", "percent": 40, "price": 400},
    {"agent": "Ben", "neighborhood": "Downtown", "percent": 30, "price": 300},
    {"agent": "Cy", "neighborhood": "Eastside", "percent": 30, "price": 250}
  ],
  "buyers": {"kim": "Ben"}
}
