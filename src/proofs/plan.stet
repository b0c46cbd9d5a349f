// Why the best plan keeps every booking that it can.
part of plan

// Only a pair for the same booking can hold its truck or its load. If there were none, adding the
// booking would make a better plan.
proof fn booking_is_kept(
  market: Market,
  answers: Answers,
  now: Moment,
  pairs: [Pair],
  booking: Pair,
) {
  require uses_each_once(pairs), every pair in pairs { is_confirmed(market, answers, now, pair) }
  require every rival: List<Pair> {
    if uses_each_once(rival) and every pair in rival { is_confirmed(market, answers, now, pair) } {
      not beats(rival, pairs)
    }
  }

  claim if is_confirmed(market, answers, now, booking)
      and market.trucks[booking.truck].booked_load is some(id) {
    any pair in pairs {
      market.loads[pair.load].id == id and market.trucks[pair.truck].booked_load == id
    }
  }

  if is_confirmed(market, answers, now, booking)
      and every pair in pairs { pair.truck != booking.truck and pair.load != booking.load } {
    rival = pairs + [booking]

    // It has no more pairs than there are trucks, so it isn't too long to be a List.
    pigeonhole_in_range(rival, pair => pair.truck, 0, market.trucks.size)
  }
}
