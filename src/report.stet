// The plan as the broker reads it.
import unicode
import zone
import ./geo { format_miles, miles_rounded_up }
import ./market { Market }
import ./plan { Doubt, Obstacle, Pairing, Plan, Reason, Unmet }

// `kept` counts the kept answers, if there's a routes file.
pub fn render(market: Market, plan: Plan, lookups: Int, kept: Int? = none) -> Text {
  sections = [pairings(market, plan), uncovered(market, plan), summary(market, plan, lookups, kept)]
  sections.filter(section => not section.is_empty()).join("\n")
}

fn pairings(market: Market, plan: Plan) -> Text {
  if plan.pairings.is_empty() { return "No pairings.\n" }

  var rows: List<List<Text>> = [["TRUCK", "LOAD", "EMPTY MILES", "ARRIVES", "PICKS UP", "CLOSES"]]
  for pairing in plan.pairings { rows.push(pairing_row(market, pairing)) }
  unicode.format_table(rows, [:left, :left, :right])
}

fn pairing_row(market: Market, pairing: Pairing) -> List<Text> {
  load = market.loads[pairing.pair.load]
  [
    market.trucks[pairing.pair.truck].id.text,
    load.id.text,
    format_miles(pairing.pair.meters),
    format_time(pairing.arrives_at),
    format_time(pairing.picks_up_at),
    format_time(load.closes_at),
  ]
}

fn uncovered(market: Market, plan: Plan) -> Text {
  if plan.uncovered.is_empty() { return "" }

  var rows: List<List<Text>> = [["UNCOVERED", "WHY"]]
  for each in plan.uncovered {
    rows.push([market.loads[each.load].id.text, explain(each.reason)])
  }

  unicode.format_table(rows, [])
}

table explain(reason: Reason) -> Str {
  :closed        => "pickup has closed"
  :no_truck_fits => "no truck has the trailer and can carry the weight"
  :out_of_reach  => "no suitable truck can get there in time"
  :trucks_taken  => "each truck that might get there has another load"
  :booked        => "it's booked for a truck that can't take it"
  :unconfirmed   => "an idle truck might get there, but its route isn't confirmed"
}

fn summary(market: Market, plan: Plan, lookups: Int, kept: Int?) -> Text {
  loads = market.loads.size.with_noun("load", "loads")
  miles = format_miles(plan.pairs().sum(pair => pair.meters))
  var text = "Planned at {format_time(plan.made_at)}. All times are UTC.\n"
  text += "Covers {plan.pairings.size.with_commas()} of {loads}, with {miles} empty miles.\n"
  bookings = market.bookings()
  if bookings > 0 {
    met = bookings - plan.unmet.size
    text += "Bookings in the plan: {met.with_commas()} of {bookings.with_commas()}\n"
  }

  text += "Lookups used: {lookups.with_commas()}\n"
  if kept is some(count) { text += "Kept answers: {count.with_commas()}\n" }
  if plan.is_best() {
    text += "This is the best plan: no untested pairing could improve it.\n"
  }

  for doubt in plan.doubts { text += "There may be a better plan: {describe(doubt)}.\n" }
  text
}

fn describe(doubt: Doubt) -> Text {
  match doubt {
    :could_cover(loads) => {
      "untested pairings could cover up to {loads.with_noun("more load", "more loads")}"
    }
    :could_save(meters) => {
      "untested pairings could save up to {miles_rounded_up(meters).with_noun("mile", "miles")}"
    }
    :guess_was_beaten => "a route beat its straight-line guess, so untested ones may too"
    :unread_postings(count) => "{count.with_noun("posting", "postings")} couldn't be read"
  }
}

// This is for standard error.
pub fn describe_unmet(market: Market, unmet: Unmet) -> Text {
  truck = market.trucks[unmet.truck]
  load = truck.booked_load else panic("only a booking can be unmet")
  "truck {truck.id.text} is booked on load {load.text}, but {explain_obstacle(unmet.obstacle)}"
}

table explain_obstacle(obstacle: Obstacle) -> Str {
  :not_posted    => "that load wasn't found on the board"
  :double_booked => "so is another truck, which has it in the plan"
  :doesnt_fit    => "doesn't have the trailer or can't carry the weight"
  :out_of_reach  => "can't get there in time"
  :unconfirmed   => "its route isn't confirmed"
}

fn format_time(time: Moment) -> Text { zone.format("%Y-%m-%d %H:%M", time) }
