// Why an assignment that earns all the prices is the best. This is weak duality.
part of assignment

spec fn price_at(prices: [Int], at: Int) -> Int { prices.get(at) else 0 }

// Pairs that share no key collect each price at most once.
proof fn collects_at_most_all(pairs: [Pair], key: fn(Pair) -> Int, prices: [Int]) {
  require pairs.all_distinct(key), every price in prices { price >= 0 }
  require every pair in pairs { 0 <= key(pair) < prices.size }
  decreases pairs.size
  claim pairs.sum(pair => price_at(prices, key(pair))) <= prices.sum()

  if pairs.last() is some(last) {
    others = pairs[..pairs.size - 1]
    left = prices.with_item_at(key(last), 0)
    collects_at_most_all(others, key, left)
  }
}

proof fn earns_at_most_its_prices(pairs: [Pair], prices: Prices, reward: Int) {
  require every pair in pairs {
    reward - pair.meters <= price_at(prices.trucks, pair.truck) + price_at(prices.loads, pair.load)
  }

  decreases pairs.size
  claim pairs.size * reward - pairs.sum(pair => pair.meters)
    <= pairs.sum(pair => price_at(prices.trucks, pair.truck))
      + pairs.sum(pair => price_at(prices.loads, pair.load))

  if not pairs.is_empty() {
    earns_at_most_its_prices(pairs[..pairs.size - 1], prices, reward)
  }
}

proof fn prices_rule_out(rival: [Pair], pairs: [Pair], prices: Prices, reward: Int) {
  require uses_each_once(rival), every pair in rival { prices.cover(pair, reward) }
  require reward > min(prices.trucks.size, prices.loads.size) * max_meters
  require every price in prices.trucks { price >= 0 }
  require every price in prices.loads { price >= 0 }
  require pairs.size * reward - pairs.sum(pair => pair.meters)
    == prices.trucks.sum() + prices.loads.sum()
  claim not beats(rival, pairs)

  // The rival earns no more than `pairs` does.
  earns_at_most_its_prices(rival, prices, reward)
  collects_at_most_all(rival, pair => pair.truck, prices.trucks)
  collects_at_most_all(rival, pair => pair.load, prices.loads)

  // It has no more pairs than there are trucks, or loads.
  pigeonhole_in_range(rival, pair => pair.truck, 0, prices.trucks.size)
  pigeonhole_in_range(rival, pair => pair.load, 0, prices.loads.size)

  // So all its meters are less than one reward, and it would earn more if it had more pairs.
  sum_bounds(rival, pair => pair.meters, 0, max_meters)
}
