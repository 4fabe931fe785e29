// Lemmas for the claims in dealer.stet.
part of dealer

proof fn stays_fair(history: History, entry: Entry) {
  require history.is_fair() and history.allows(entry.inquiry, entry.outcome)
  claim history.followed_by(entry).is_fair()
}

proof fn still_adds_up(
  history: History,
  entry: Entry,
  share: Share,
  grade: Int,
  before: [Tally],
  after: [Tally],
) {
  require history.adds_up_to(share, before)
  require 0 <= grade < history.plan.grades.size
  require history.plan.grades.entry_list()[grade].key == entry.inquiry.grade
  require has_grown(
    after,
    before,
    grade,
    earns(history.plan, share, entry.inquiry),
    waives(history.plan, share, entry.inquiry),
    receives(share, entry.outcome),
  )
  claim history.followed_by(entry).adds_up_to(share, after)
}
