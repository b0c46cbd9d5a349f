// How the routes that earlier runs paid for are used. The file itself is in routes_file.tests.
import server/scenarios { Peers, read_file, run_command, set_peer, wait, write_file }
import ../main { with_servers }
import ../model { World }
import ../sample_markets { load_at, truck_in_the_lake, two_vans }
import ../servers { count_legs }
import ./output { Gist, crossed, gist, nearest, set_aside_line }
import ./setup { Budget, block, header, keeping, saved, saved_rows, set_up, t1_to_l1, t2_to_l2 }

with scenarios
with Peers = two_vans()

test "a second run pays for nothing" {
  with_servers(() => {
    if each(false, true) { write_file("routes.csv", "") }
    first = run_command(keeping)
    expect gist(first) == Gist { ..nearest, kept: 0 } and first.stderr == ""
    expect saved() == header + t1_to_l1 + t2_to_l2

    wait(1m)
    set_peer("router", :down, optional: true)
    expect gist(run_command(keeping)) == Gist { ..nearest, lookups: 0, kept: 2 }
    expect saved() == header + t1_to_l1 + t2_to_l2
  })
}

test "kept answers use no budget" {
  with_servers(() => {
    first = gist(run_command("{keeping} --max-lookups 1"))
    expect first.pairings.size == 1 and first.kept == 0 and first.exit_code == 1
    expect gist(run_command("{keeping} --max-lookups 0")) == Gist { ..first, lookups: 0, kept: 1 }
    expect gist(run_command("{keeping} --max-lookups 1")) == Gist { ..nearest, lookups: 1, kept: 1 }
  })
}

test "a route is kept by its places, as loads come and go" {
  with_servers(() => {
    _ = run_command(keeping)
    Peers.postings[0] = load_at("L3", 41.3)
    expect gist(run_command(keeping))
      == Gist { pairings: ["T1 L3 26.1", "T2 L2 8.7"], miles: 34.8, lookups: 1, kept: 1 }
    expect saved_rows() == 3

    Peers.postings.push(load_at("L4", 41.1))
    expect gist(run_command(keeping))
      == Gist { pairings: ["T1 L4 8.7", "T2 L2 8.7"], miles: 17.4, lookups: 0, kept: 3 }
  })
}

test "no route is kept, but a 400 isn't" {
  with_servers(() => {
    block(41.0, 41.1)
    (status, rows, exit_code) = each((200, 4, 0), (400, 3, 1))
    Peers.blocked_status = status
    first = run_command(keeping)
    expect gist(first) == Gist { ..crossed, lookups: 4, kept: 0, exit_code }
    expect saved_rows() == rows
    expect gist(run_command(keeping))
      == Gist { ..crossed, lookups: 4 - rows, kept: rows, exit_code }
  })
}

test "a kept route can beat its guess, or be too slow" {
  with_servers(() => {
    write_file("routes.csv", header + t2_to_l2 + t1_to_l1.replace("14000", "1000"))
    run = run_command(keeping)
    expect gist(run) == Gist {
      pairings: ["T1 L1 0.6", "T2 L2 8.7"],
      miles: 9.3,
      lookups: 0,
      kept: 2,
      exit_code: 1,
    }

    expect run.stdout.contains("a route beat its straight-line guess")

    first_load = Peers.postings.remove(0)
    expect gist(run_command(keeping))
      == Gist { pairings: ["T2 L2 8.7"], miles: 8.7, lookups: 0, kept: 1 }

    Peers.postings.insert(0, first_load)
    write_file("routes.csv", header + t2_to_l2 + t1_to_l1.replace(",700,", ",200000,"))
    expect gist(run_command(keeping)) == Gist { ..crossed, kept: 2 }
  })
}

test "nothing is bought for a plan that could only tie" {
  with_servers(() => {
    // L3 is at T1's own place, and L1 is so near that its guess is no miles either.
    Peers.postings[0] = load_at("L1", 41.001)
    Peers.postings.insert(each(0..=2), load_at("L3", 41.0))
    t1_to_l3 = t1_to_l1.replace("41.1", "41.0").replace("14000,700", "0,0")
    write_file("routes.csv", header + t1_to_l3 + t2_to_l2)
    expect gist(run_command(keeping))
      == Gist { pairings: ["T1 L3 0.0", "T2 L2 8.7"], miles: 8.7, lookups: 0, kept: 2 }
  })
}

test "kept answers don't count toward setting a place aside" with Peers = truck_in_the_lake(20) {
  with_servers(() => {
    expect run_command("{keeping} --max-lookups 4").stderr.count("set aside") == 0
    run = run_command(keeping)
    expect gist(run).kept == 4 and gist(run).lookups == 5
    expect run.stderr == set_aside_line("truck TX")
  })
}

test "a row is used for seven days, or as many as asked" {
  with_servers(() => {
    eight_days_old = t1_to_l1.replace("14000,700,2027-03-01", "20000,1000,2027-02-21")
    six_days_old = t2_to_l2.replace("2027-03-01", "2027-02-23")
    by_the_old_row = Gist { ..nearest, pairings: ["T1 L1 12.4", "T2 L2 8.7"], miles: 21.1 }
    (option, plan, kept) = each(
      ("", nearest, 1),
      (" --keep-days 8", nearest, 1),
      (each(" --keep-days 9", " --keep-days 365"), by_the_old_row, 2),
      (" --keep-days 1", nearest, 0),
    )
    write_file("routes.csv", header + eight_days_old + six_days_old)
    run = run_command(keeping + option)
    expect gist(run) == Gist { ..plan, lookups: 2 - kept, kept }
    expect run.stderr == ""
    expect saved()
      == header + match kept {
        0 => t1_to_l1 + t2_to_l2
        1 => six_days_old + t1_to_l1
        else => eight_days_old + six_days_old
      }
  })
}

test "--keep-days is from 1 to 365, and needs --routes" {
  with_servers(() => {
    run = run_command(
      each("{keeping} --keep-days {each("0", "366", "-1", "1.5")}", "trucks.csv --keep-days 7")
    )
    expect run.exit_code == 2 and run.stderr.contains("--keep-days")
    expect Peers.asked.is_empty() and read_file("routes.csv") is none
  })
}

test "whatever earlier runs kept, the plan is the best and no leg is bought twice" (
  seed: u32,
  budgets: [Budget; 2],
) {
  world = if each(false, true) { World(seed).with_bookings(seed) } else { World(seed) }
  with_servers(() => {
    set_up(world)
    for at, budget in budgets {
      // Each earlier run sees a different part of the board.
      Peers.postings = world.postings().chunks(3).get(at).map(part => copy part) else []
      earlier = gist(run_command("{keeping} --max-lookups {budget}"))
      expect earlier.lookups <= budget and earlier.kept is not none
    }

    Peers.postings = world.postings()
    paid = Peers.asked.size
    run = run_command(keeping)
    expect run.exit_code == 0 and world.check_report(run.stdout, Peers.asked) == world.best_score()
    expect gist(run).kept == paid and gist(run).lookups == Peers.asked.size - paid
    expect count_legs(Peers.asked) == Peers.asked.size
    expect saved_rows() == Peers.asked.size

    again = run_command(keeping)
    expect again.exit_code == 0
      and gist(again).lookups == 0
      and gist(again).kept == Peers.asked.size
    expect world.check_report(again.stdout, Peers.asked) == world.best_score()
  })
}
