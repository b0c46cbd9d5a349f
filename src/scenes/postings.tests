// Reading the load board.
import server/scenarios { Peers, run_command, set_peer }
import ../main { with_servers }
import ../sample_markets { lake_country, two_vans }
import ../samples { Posting, posting }
import ./output { gist, nearest }

with scenarios
with Peers = lake_country()

test "a page with no `next` at all is the last" with Peers = two_vans() {
  with_servers(() => {
    Peers.last_next = none
    expect gist(run_command("trucks.csv")) == nearest
    expect Peers.asked.size == 2 and Peers.requests == 3
  })
}

test "a bad posting is named, and the plan isn't called the best" {
  with_servers(() => {
    Peers.postings.push(Posting { ..posting("L5", 0.0), weight: -1 })
    run = run_command("trucks.csv")
    expect run.exit_code == 1 and run.stdout.contains("Covers 2 of 4")
    expect run.stderr.contains("skipped posting 1 on page 3") and run.stderr.contains("weight_lb")
  })
}

test "nothing is bought if the board can't be read" {
  with_servers(() => {
    set_peer("board", each(:status(401), :status(503), :down))
    run = run_command("trucks.csv")
    expect run.exit_code == 3 and run.stdout == "" and Peers.asked.is_empty()
  })
}
