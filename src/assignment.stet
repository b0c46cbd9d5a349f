// Chooses among candidate pairs of a truck and a load: as many as possible, and then the shortest.
import ./geo { Meters, max_meters }
import ./hungarian

// `truck` and `load` are positions in the caller's lists.
pub data Pair { truck: Size, load: Size, meters: Meters }

// The candidates have to be in order of their trucks.
pub fn solve(candidates: [Pair], trucks: Size, loads: Size) -> List<Pair> {
  // This is more than any assignment's meters, so no saving makes up for one pair fewer.
  reward = min(trucks, loads) * max_meters + 1
  proposal = hungarian.propose(candidates, trucks, loads, reward)
  proposal.chosen.map(at => candidates[at])
}
