// The Hungarian method, by shortest augmenting paths. It finds the pairs that earn the most, where
// each earns a fixed reward less its meters, and a truck may stay idle.
//
// It keeps a price for each truck and each load. No candidate earns more than its two prices, and
// each chosen one earns exactly that much. The difference is called a candidate's slack.
import ./assignment { Pair }

// `chosen` has positions in the list of candidates.
pub data Proposal { chosen: List<Size>, truck_prices: List<Int>, load_prices: List<Int> }

type Matching {
  reward: Int,
  candidates: [Pair],
  first_candidates: List<Size>,  // where each truck's candidates start, and then where they end
  choices: List<Size?>,          // the candidate that each truck has
  holders: List<Size?>,          // the truck that has each load
  truck_prices: List<Int>,
  load_prices: List<Int>,
}

// Making room for a truck starts a chain of trucks that each take the next one's load. It ends when
// one of them takes a free load or goes idle.
type ChainEnd = free_load(Size) | idle_truck(Size)

// The state of Dijkstra's search for the chain that has the least slack.
type Search {
  slacks: List<Int>,       // the least that's known of a chain to each load
  reached_by: List<Size>,  // the last candidate in that chain
  held_loads: Heap<(Int, Size)> = Heap(),
  visited: List<(Int, Size)> = [],  // trucks, each after the slack of the chain to it
  end: ChainEnd,
  end_slack: Int,
}

// The candidates have to be in order of their trucks.
pub fn propose(candidates: [Pair], trucks: Size, loads: Size, reward: Int) -> Proposal {
  var matching = Matching {
    reward,
    candidates,
    first_candidates: List.filled_by(trucks + 1, truck => {
      Size(candidates.partition_point(pair => pair.truck < truck))
    }),
    choices: List.filled(trucks, none),
    holders: List.filled(loads, none),
    truck_prices: List.filled(trucks, reward),
    load_prices: List.filled(loads, 0),
  }

  for truck in 0..trucks {
    search = matching.search_from(truck)
    matching.reprice(search)
    matching.shift_loads(search)
  }

  Proposal {
    chosen: matching.choices.filter_map(choice => choice),
    truck_prices: matching.truck_prices,
    load_prices: matching.load_prices,
  }
}

fn Matching.search_from(self, newcomer: Size) -> Search {
  var search = Search {
    slacks: List.filled(@holders.size, Int.max_value()),
    reached_by: List.filled(@holders.size, 0),
    end: :idle_truck(newcomer),
    end_slack: @truck_prices[newcomer],
  }

  @visit(edit search, newcomer, 0)
  while search.held_loads.pop((a, b) => a < b) is some((slack, load)) and slack < search.end_slack {
    if slack > search.slacks[load] { continue }  // A better chain to this load came later.
    @visit(edit search, @holders[load] else panic("only held loads are queued"), slack)
  }

  search
}

// Tries each way to go on from a chain that leaves this truck without a load.
fn Matching.visit(self, edit search: Search, truck: Size, chain_slack: Int) {
  search.visited.push((chain_slack, truck))
  idle_slack = chain_slack + @truck_prices[truck]
  if idle_slack < search.end_slack {
    search.end = :idle_truck(truck)
    search.end_slack = idle_slack
  }

  for at in @first_candidates[truck]..@first_candidates[truck + 1] {
    pair = @candidates[at]
    slack = idle_slack + @load_prices[pair.load] - (@reward - pair.meters)
    if slack >= search.end_slack or slack >= search.slacks[pair.load] { continue }

    search.slacks[pair.load] = slack
    search.reached_by[pair.load] = at
    if @holders[pair.load] is none {
      search.end = :free_load(pair.load)
      search.end_slack = slack
    } else {
      search.held_loads.push((slack, pair.load), (a, b) => a < b)
    }
  }
}

// Moves money from the visited trucks to their loads, so that the best chain has no slack left.
fn Matching.reprice(edit self, search: Search) {
  for (slack, truck) in search.visited {
    change = search.end_slack - slack
    @truck_prices[truck] -= change
    if @choices[truck] is some(at) { @load_prices[@candidates[at].load] += change }
  }
}

// Follows the best chain back from its end, and hands each load to the truck that reached it.
fn Matching.shift_loads(edit self, search: Search) {
  var freed: Size? = match search.end {
    :free_load(load) => load
    :idle_truck(truck) => @release(truck)
  }

  while freed is some(load) {
    at = search.reached_by[load]
    truck = @candidates[at].truck
    @holders[load] = truck
    freed = @release(truck)
    @choices[truck] = at
  }
}

// Returns the load that the truck had.
fn Matching.release(edit self, truck: Size) -> Size? {
  at = try @choices[truck].take()
  @candidates[at].load
}
