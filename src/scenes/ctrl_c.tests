// Ctrl-C and SIGTERM, while routes are being bought.
import server/scenarios {
  Peers, run_command, set_disk_fault, set_peer, start_command, wait, write_file,
}
import ../main { with_servers }
import ../model { World }
import ../sample_markets { lake_country, two_vans }
import ../servers { stalling_after }
import ./output { reported_lookups }
import ./setup { header, keeping, saved, set_up, t1_to_l1, t2_to_l2 }

with scenarios
with Peers = lake_country()

test "Ctrl-C prints a plan from the routes that were already bought" {
  with_servers(() => {
    set_peer("router", :slow(5s))
    process = start_command("trucks.csv")
    wait(7s)
    process.signal(:int)
    expect process.wait_for_exit(1s) == 1 and process.stderr().contains("interrupted")
    expect process.stdout().contains("T1     L1") and reported_lookups(process.stdout()) == 3
  })
}

test "a reply that came before Ctrl-C is saved" with Peers = two_vans() {
  with_servers(() => {
    Peers.delays_ms = stalling_after(1)
    write_file("routes.csv", header + "junk\n")
    process = start_command(keeping)
    wait(2s)
    process.signal(each(:int, :term))
    expect process.wait_for_exit(1s) == 1 and process.stderr().ends_with("interrupted\n")

    // It's dated when the lookup that was sent with it ended.
    row = if Peers.asked[0].ends.from.lat == 41.0 { t1_to_l1 } else { t2_to_l2 }
    expect saved() == header + row.replace("09:00:00", "09:00:02")
  })
}

test "a second Ctrl-C doesn't wait for the plan" with Peers = two_vans() {
  with_servers(() => {
    Peers.delays_ms = stalling_after(1)
    process = start_command(keeping)
    wait(2s)
    set_disk_fault(:slow(1h))
    process.signal(:int)
    wait(1m)
    process.signal(:int)
    expect process.wait_for_exit(1s) == 130 and process.stdout() == ""
  })
}

// The simulated clock doesn't count computing, so a slow disk stands in for a large market.
test "whenever Ctrl-C comes, and however long the rest takes, there's a sound plan" (seed: u32) {
  world = World.lopsided(seed, [])
  with_servers(() => {
    set_up(world)
    _ = run_command("trucks.csv")
    needed = replace(edit Peers.asked, []).size
    if needed == 0 { return }

    // The signal comes during this lookup.
    Peers.delays_ms = List.filled(Int(seed) % needed, 0) + [5000]
    process = start_command(keeping)
    wait(2s)
    set_disk_fault(:slow(each(2m, 20m)), optional: true)
    process.signal(each(:int, :term))
    exit_code = process.wait_for_exit(24h)
    expect exit_code == if process.stdout().contains("is the best") { 0 } else { 1 }
    _ = world.check_report(process.stdout(), Peers.asked)
    expect reported_lookups(process.stdout()) == Peers.asked.size
  })
}
