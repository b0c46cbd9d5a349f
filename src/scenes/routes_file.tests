// Opening, saving and tidying the routes file. How its answers are used is in kept_answers.tests.
import file_details
import sim
import tasks
import time
import server/scenarios {
  Peers, main_host, power_loss, read_file, read_file_bytes, remove_file, run_command,
  set_disk_fault, set_peer, start_command, wait, write_file,
}
import ../main { with_servers }
import ../sample_markets { nine_vans, on_meridian, two_vans }
import ../servers { Ends, count_legs, stalling_after }
import ./output { Gist, crossed, gist, nearest }
import ./setup { block, header, keeping, saved, saved_rows, t1_to_l1, t2_to_l2 }

with scenarios
with Peers = two_vans()

test "a file that isn't ours is left as it is" {
  with_servers(() => {
    write_file("folder/file", "")
    (name, why) = each(
      ("trucks.csv", "its header isn't from_lat,"),
      ("folder", "folder"),
      ("nowhere/routes.csv", "no such file"),
    )
    run = run_command("trucks.csv --routes {name}")
    expect run.exit_code == 2 and run.stdout == "" and run.stderr.contains(why)
    expect Peers.asked.is_empty() and read_file("trucks.csv") == Peers.trucks
  })
}

test "a file with an empty line above its header is left as it is" {
  with_servers(() => {
    contents = "\n{header}{t1_to_l1}"
    write_file("routes.csv", contents)
    expect run_command(keeping).exit_code == 2 and Peers.requests == 0 and saved() == contents
  })
}

test "no file is made if the trucks are refused" {
  with_servers(() => {
    write_file("trucks.csv", Peers.trucks.replace("T2", "T1"))
    expect run_command(keeping).exit_code == 2 and read_file("routes.csv") is none
  })
}

test "a file that can't be read or written is left as it is" {
  with_servers(() => {
    contents = each("", header + "junk\n")
    write_file("routes.csv", contents)
    mode = each(0o444, 0o200)
    main_host().run_function(() => file_details.chmod("routes.csv", mode) catch e { panic("{e}") })
    run = run_command(keeping)
    expect run.exit_code == 2 and run.stderr.contains("can't use the routes file")
    expect Peers.asked.is_empty() and saved() == contents
  })
}

test "a row that's cut off is named, bought again and removed" {
  with_servers(() => {
    write_file("routes.csv", header + t1_to_l1 + t2_to_l2[..each(1, 47, 59, 71)])
    run = run_command(keeping)
    expect gist(run) == Gist { ..nearest, lookups: 1, kept: 1 }
    expect run.stderr.starts_with("empty-miles: skipped line 3 of the routes file: ")
    expect saved() == header + t1_to_l1 + t2_to_l2

    next = run_command(keeping)
    expect gist(next) == Gist { ..nearest, lookups: 0, kept: 2 } and next.stderr == ""
  })
}

test "a whole row or header doesn't need a line ending" {
  with_servers(() => {
    write_file("routes.csv", each(header, header + t1_to_l1).trim_end())
    expect run_command(keeping).stderr == "" and saved() == header + t1_to_l1 + t2_to_l2
  })
}

test "bad, old and replaced rows go, and the others stay as written" {
  with_servers(() => {
    for_another_day = "1,2,3,4,\"5.5\",6,2027-02-28T03:00:00-06:00\r\n"
    newer = t1_to_l1.replace("T09", "T08")
    lines: List<Text> = [
      "\u{feff}{header}",
      t1_to_l1.replace("14000", "15000").replace("T09", "T07"),
      for_another_day,
      t1_to_l1.replace("2027", "2028"),
      "\n",
      newer,
      t2_to_l2.replace("2027", "2026"),
      t2_to_l2.replace("700", "-700"),
    ]
    write_file("routes.csv", lines.join(""))
    run = run_command(keeping)
    expect gist(run) == Gist { ..nearest, lookups: 1, kept: 1 }
    expect run.stderr == """
      empty-miles: skipped line 4 of the routes file: it's dated in the future
      empty-miles: skipped line 8 of the routes file: seconds: must be from 0 to a billion

      """
    expect saved() == "\u{feff}{header}{for_another_day}{newer}{t2_to_l2}"
  })
}

test "a bad row is only removed by a run that can read the board" {
  with_servers(() => {
    contents = header + t1_to_l1.replace(",700,", ",,").replace("T09", "T08")
    warning =
      "empty-miles: skipped line 2 of the routes file: it has just one of meters and seconds\n"
    write_file("routes.csv", contents)
    set_peer("board", :status(401))
    first = run_command(keeping)
    expect first.exit_code == 3 and first.stderr.starts_with(warning)
    expect Peers.asked.is_empty() and saved() == contents

    set_peer("board", :ok)
    next = run_command(keeping)
    expect gist(next) == Gist { ..nearest, kept: 0 } and next.stderr == warning
    expect saved() == header + t1_to_l1 + t2_to_l2
  })
}

test "a file that's changed during the run isn't saved over" {
  with_servers(() => {
    (budget, code, warning) = each((0, 1, "couldn't be tidied"), (2, 0, "routes can't be saved"))
    write_file("routes.csv", header + "junk\n")
    set_peer("board", :slow(2s))
    process = start_command("{keeping} --max-lookups {budget}")
    wait(1s)
    if each(false, true) { remove_file("routes.csv") }
    write_file("routes.csv", header + t2_to_l2)
    expect process.wait_for_exit(1m) == code and process.stderr().contains(warning)
    expect saved() == header + t2_to_l2
  })
}

test "if saving fails, buying stops and the plan uses all we have" {
  with_servers(() => {
    block(41.0, 41.1)
    write_file("routes.csv", header + "junk\n")
    set_disk_fault(each(:full, :error_after(0)))
    run = run_command(keeping)
    expect gist(run)
      == Gist { pairings: ["T2 L2 8.7"], miles: 8.7, lookups: 2, kept: 0, exit_code: 1 }
    expect run.stderr.contains("stopped, because routes can't be saved: \"routes.csv\": ")
    expect saved() == header + "junk\n"
  })
}

test "a run has the file to itself until it's killed" {
  with_servers(() => {
    block(41.0, 41.1)
    Peers.delays_ms = stalling_after(2)
    if each(false, true) { write_file("routes.csv", header + t1_to_l1[..20]) }
    first = start_command(keeping)
    wait(2s)
    before = saved()
    second = run_command(keeping)
    expect second.exit_code == 2 and second.stderr.contains("in use by another run")
    expect Peers.asked.size == 4 and saved() == before

    first.signal(:kill)
    _ = first.wait_for_exit(1s)
    Peers.delays_ms = []
    expect gist(run_command(keeping)) == Gist { ..crossed, kept: 2 }
  })
}

test "two runs at once take turns, whenever the second starts" {
  with_servers(() => {
    if each(false, true) { write_file("routes.csv", header + "junk\n") }
    runs = simulate(only: [], () => tasks.map_index(2, _ => run_command(keeping)))
    expect runs.any(run => run.exit_code == 0)
    expect runs.all(run => run.exit_code == 0 or run.stderr.contains("in use by another run"))
    expect Peers.asked.size == 2 and saved_rows() == 2
  })
}

// Whether the file has a whole row for the leg.
fn has_row(file: [u8], ends: Ends) -> Bool {
  (meters, seconds) = Peers.drive(ends) else panic("every leg has a road")
  start = "{ends.from.with_six_places()},{ends.to.with_six_places()},{meters},{seconds},"
  file.split('\n')
    .any(line => line.strip_prefix(start) is some(date) and time.parse(date) is not none)
}

const machine_faults: List<sim.FaultKind> = [:error, :cut_short, :crash, :power_loss, :slow]

test "however a run ends, only its last four lookups can be lost" with Peers = nine_vans() {
  set_time_limit(120s)
  with_servers(() => {
    has_file = each(false, true)
    if has_file {
      for_another_day = t1_to_l1.replace("41.", "31.")
      write_file("routes.csv", header + "junk\n" + for_another_day + t1_to_l1[..60])
    }

    first = simulate(only: machine_faults, () => run_command(keeping))
    wait(1m)
    power_loss()
    file = read_file_bytes("routes.csv") else []
    at_risk = if first.exit_code == 0 and not first.stderr.contains("can't be saved") {
      0
    } else {
      4
    }

    last_legs = Peers.asked.last_items(at_risk).map(lookup => lookup.ends)
    expect Peers.asked.all(lookup => has_row(file, lookup.ends) or last_legs.has(lookup.ends))
    expect has_row(file, Ends { from: on_meridian(31.0), to: on_meridian(31.1) }) == has_file

    // The next run can use the file, and buys just what it lacks.
    earlier = Peers.asked.filter(lookup => has_row(file, lookup.ends))
    Peers.asked = []
    next = run_command(keeping)
    expect next.exit_code == 0 and next.stdout.contains("Covers 9 of 9 loads, with 78.3 empty")
    expect Peers.asked.all(lookup => not has_row(file, lookup.ends))
    expect (earlier + Peers.asked).all(lookup => has_row(saved(), lookup.ends))
    kept = count_legs(earlier)
    expect gist(next).kept == kept
    expect saved_rows() == kept + Peers.asked.size + if has_file { 1 } else { 0 }
  })
}
