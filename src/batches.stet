// Groups of pairs that a draft has to revise. They're kept as trucks and loads, so that they can be
// counted without being listed.
import ./assignment { Pair }
import ./geo { Place }
import ./market { Market }
import ./promises { suits }
import ./roads { Leg }

// Each of these trucks with each of these loads. Both lists are in order.
pub data Batch { trucks: List<Size>, loads: List<Size> }

pub spec fn Batch.has(self, pair: Pair) -> Bool {
  @trucks.has(pair.truck) and @loads.has(pair.load)
}

pub fn Batch.size(self) -> Int { @trucks.size * @loads.size }

// All the pairs whose routes are these legs.
pub fn batches_on(market: Market, legs: [Leg]) -> List<Batch> {
  claim every pair: Pair {
    if suits(market, pair) and legs.has(market.leg(pair)) {
      any batch in result { batch.has(pair) }
    }
  }

  var loads_from = Map<Place, List<Size>>()
  for at, leg in legs {
    invariant every pair: Pair {
      if suits(market, pair) and legs[..at].has(market.leg(pair)) {
        loads_from.get(market.trucks[pair.truck].place) is some(all) and all.has(pair.load)
      }
    }

    loads = market.loads_at.get(leg.to) else continue
    loads_from.get_or_insert(leg.from, []).extend(loads)
  }

  var batches = List<Batch>()
  for place, loads in loads_from {
    invariant every pair: Pair {
      if suits(market, pair)
          and legs.has(market.leg(pair))
          and not _rest.has(market.trucks[pair.truck].place) {
        any batch in batches { batch.has(pair) }
      }
    }

    trucks = market.trucks_at.get(place) else continue
    batches.push(Batch { trucks, loads: loads.sorted() })
  }

  batches
}

// All the pairs that share a truck or a load with one of these.
pub fn batches_around(market: Market, pairs: [Pair]) -> List<Batch> {
  [
    Batch {
      trucks: pairs.map(pair => pair.truck).sorted(),
      loads: List.filled_by(market.loads.size, at => at),
    },
    Batch {
      trucks: List.filled_by(market.trucks.size, at => at),
      loads: pairs.map(pair => pair.load).sorted(),
    },
  ]
}
