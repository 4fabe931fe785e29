import ./samples { halves, inquiry, moment, noon, plan_with, share }

test "a bad inquiry is refused, and changes nothing" {
  var dealer = Dealer.new(halves())
  _ = dealer.deal(inquiry(1, noon(4)))
  accounts = dealer.accounts
  expect dealer.deal(inquiry(1, noon(5))) fails InquiryError { problem: :repeated_id, .. }
  expect dealer.deal(Inquiry { ..inquiry(2, noon(4)), grade: "tepid" }) fails InquiryError {
    problem: :unknown_grade,
    ..,
  }

  for at in [
    "2027-01-01T05:59:59Z", "2027-02-01T06:00:00Z", "0000-01-01T00:00:00Z", "9999-12-31T23:59:59Z",
  ] {
    expect dealer.deal(inquiry(2, moment(at))) fails InquiryError { problem: :outside_month, .. }
  }

  expect dealer.accounts == accounts and dealer.logbook.entries.size == 1
}

test "a dealer needs a valid plan and a real time zone" {
  expect Dealer.new(plan_with([share("Zed", "East", 10)])) fails PlanError.unknown_agent("Zed")
  expect Dealer.new(Plan { ..halves(), time_zone: "Mars" }) fails PlanError.unknown_time_zone(
    "Mars"
  )
}
