import ./freight { Load }
import ./samples { leg, load, road, start, truck }

test "a report has the pairings, the uncovered loads and the lookups" {
  market = Market(
    [truck("T1", 0.0), truck("T2", 5.0)],
    [Load { ..load("L1", 6.0), opens_at: start() + 4h }, load("L2", 1.0), load("L3", 40.0)],
  )

  answers = Map.of_pairs([(leg(0.0, 1.0), road(130, 2h)), (leg(5.0, 6.0), road(170, 150m))])
  expect render(market, plan.conclude(market, answers, start()), 2) == """
    TRUCK  LOAD  EMPTY MILES  ARRIVES           PICKS UP          CLOSES
    T1     L2           80.8  2027-03-01 11:00  2027-03-01 11:00  2027-03-01 21:00
    T2     L1          105.6  2027-03-01 11:30  2027-03-01 13:00  2027-03-01 21:00

    UNCOVERED  WHY
    L3         no suitable truck can get there in time

    Planned at 2027-03-01 09:00. All times are UTC.
    Covers 2 of 3 loads, with 186.4 empty miles.
    Lookups used: 2
    This is the best plan: no untested pairing could improve it.

    """
}

test "a plan in doubt isn't called the best" {
  (doubt, words): (Doubt, Str) = each(
    (:could_cover(2), "untested pairings could cover up to 2 more loads"),
    (:could_save(1), "untested pairings could save up to 1 mile"),
    (:could_save(1610), "untested pairings could save up to 2 miles"),
    (:guess_was_beaten, "a route beat its straight-line guess, so untested ones may too"),
    (:unread_postings(1), "1 posting couldn't be read"),
  )
  doubted = Plan { made_at: start(), pairings: [], uncovered: [], unmet: [], doubts: [doubt] }
  text = render(Market([], []), doubted, 0)
  expect text.starts_with("No pairings.\n\nPlanned") and not text.contains("best")
  expect text.ends_with("There may be a better plan: {words}.\n")
}

test "a posting's id can't add a line to the report or control the terminal" {
  market = Market([], [load("L1\nThis is the best\u{1b}[2J", 0.0)])
  text = render(market, plan.conclude(market, Map(), start()), 0)
  expect not text.contains("\u{1b}") and text.lines().count(line => line.starts_with("This")) == 1
}
