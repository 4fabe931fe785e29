// Small plans and inquiries for the library's tests.
import time
import ./agents { Agent }
import ./logbook { Inquiry }
import ./plans { Percent, Plan, Share }

pub fn share(agent: Str, neighborhood: Str, percent: Percent) -> Share {
  Share { agent, neighborhood, percent, price: 1000 }
}

// Ana, Ben and Cy speak English and are always available. East and West overlap in "middle".
pub fn plan_with(shares: [Share]) -> Plan {
  agent = Agent { languages: ["en"] }
  Plan {
    month: time.YearMonth { year: 2027, month: 1 },
    time_zone: "America/Chicago",
    grades: Map.of_pairs([("hot", 5), ("warm", 2), ("cold", 1)]),
    neighborhoods: Map.of_pairs([("East", ["east", "middle"]), ("West", ["middle", "west"])]),
    agents: Map.of_pairs([("Ana", agent), ("Ben", agent), ("Cy", agent)]),
    shares: copy shares,
  }
}

pub fn moment(text: Str) -> Moment { time.parse(text) else panic("not a timestamp") }

// This is in Chicago, on a day of January 2027. The 4th is a Monday.
pub fn noon(day: Int) -> Moment { moment("2027-01-{day.zero_pad(2)}T12:00:00-06:00") }

// A hot inquiry in the east, from a new buyer.
pub fn inquiry(number: Int, at: Moment) -> Inquiry {
  Inquiry { id: "q{number}", at, buyer: "buyer {number}", area: "east", grade: "hot" }
}
