# Reviews

## 2027-01-09, of 8a41983
No wrong pairing was found. There are three bugs: a slowdown, a Ctrl-C that loses the plan on the same kind of market, and a small one in the routes file.

### What was tried
All of it was on the built program, against local fake servers.
- 4,293 small random markets, against a separate search of every plan. They had shared places, ties, "no route", 400s, and unsuitable, double and unposted bookings. Each ran three times on one routes file, the first time on a small budget. The plans, the counts and the exit codes all agreed.
- Odd trucks files (headings, line endings, short rows, dates, ids such as `null` and `007`), odd postings and cursors, and URLs that have a path or a query.
- A routing server that's down, stalls, redirects, asks for a wait or sends extreme values, and a pairing that becomes late during its lookup.
- A routes file that's cut off, joined to itself, behind a link, full, or replaced, removed or edited while in use. Five runs at once on one file, 150 times, lost no row.
- Ctrl-C at 120 random moments of a run of 300 trucks and 300 loads, and SIGTERM, SIGHUP and SIGKILL.
- Markets of up to 2,000 trucks and 20,000 loads, scattered, or sharing yards and docks.

### Bugs
**1. Trucks that share a yard turn seconds into minutes.** Take the demo market, and park its trucks at the first few trucks' places. From the project's top:

    import sys; sys.path.insert(0, "demo"); import servers
    trucks, loads = servers.make_market(2000, 20000)
    yards = 1
    for n, truck in enumerate(trucks):
        truck.update(lat=trucks[n % yards]["lat"], lon=trucks[n % yards]["lon"])
    servers.run("tmp/main", trucks, loads)

It should take seconds, as it does when the trucks are scattered. These are sizes that README.md gives, fleets do park in yards, and there are fewer legs and fewer lookups. The plans were called the best, but took this much computing. "Vans" means that every truck's and load's trailer was also set to `van`.

| Trucks | Loads | Trailers | Scattered | In yards | Lookups, scattered and in yards |
|-:|-:|-|-:|-|-|
| 2,000 | 20,000 | the demo's | 3.5 s | 377 s in 1 yard, 61 s in 5, 22 s in 20 | 3,945, and 3,402 in 1 yard |
| 2,000 | 20,000 | vans | 5.8 s | 107 s in 20 yards | 4,146 and 3,347 |
| 2,500 | 2,500 | vans | 11.6 s | 187 s in 25 yards | 19,935 and 7,886 |

**2. On such a market, Ctrl-C loses the plan and the routes that were paid for.** Use the market above, in 1 yard, with every trailer `van` and no `--routes`. Send one SIGINT as the 500th lookup arrives, about 90 s in.

README.md says that after Ctrl-C while it's buying, it prints the best plan that the confirmed routes allow. So it should print that and exit with 1. It computed for another 60 s, wrote `stopped: the grace period after a signal ran out`, and died of the signal. Standard output was empty, so the 504 lookups that it had sent were neither used nor reported (rule 6 in NOTES.md). With the demo's mix of trailers it did print the plan, 23 s after the signal.

**3. A blank line above the routes file's header makes the file unusable.** This one is minor, and nothing is lost. Give `--routes` a file that has an empty line and then the right header.

NOTES.md says that blank lines are ignored, so the run should use the file. It exits with 2, and says "its header isn't from_lat,from_lon,…", though that is its header.

### For the owner to decide
These may be deliberate, but each was seen and could hurt a user.
1. **A heading that's nearly `booked_load` drops every booking without a word.** Take the ticket's case 1, with the heading `Booked_Load`, `booked load`, or `booked_load` and then a no-break or zero-width space, which can't be seen. T1, booked on L2, is sent to L1. Standard error is empty, and it exits with 0. Should such a heading be accepted, refused or warned of?
2. **A run can exit with 0 while a posted, booked load has no truck.** With T1 booked on a load that's too heavy for it, T2 stays idle 9 miles away. With two trucks booked on one load, the second stays idle beside an uncovered load. Only standard error and the count of bookings show it. NOTES.md has these as open questions.
3. **A load that leaves the board during the paging can hide another,** if the board's cursor is a position. The hidden load is never seen, the plan is called the best, and a truck that's booked on it is told that it "wasn't found on the board". README.md doesn't give this limit.
4. **A "no route" is kept for a week, and is reported as lateness.** After one wrong "no route" for a booked leg, a rerun with a healthy server buys nothing, says that the truck "can't get there in time", and exits with 0.
5. **Setting a place aside can cost a good booking.** Nine trucks in one yard are each booked on a load, and the five nearest docks have no route. The yard is set aside, and the ninth booking's leg is never asked about. It's named, and the run exits with 1.
6. **Tidying removes routes that were paid for,** such as a row that's three minutes in the future because the clock was set back, or one that's 8 days old when a single run leaves out `--keep-days 30`.
7. **The limits in README.md are real.** A route that's 2 km under its straight line, and never bought, left a longer plan called the best. A load that opens in 30 days beat one that's open now and 0.9 miles farther. With 200 trucks in one town, 200 loads in another and no budget, it bought all 40,000 legs.

## 2027-01-09, second review, of d17ce6f
It looked where the review above didn't. The code is the same, so that review's findings still stand. No wrong pairing was found. There's one bug, a slowdown like bug 1 above, but with no shared places.

### What was tried
All of it was on the built program, against local fake servers.
- 993 random markets of 15 to 70 trucks and 15 to 70 loads, each run three times on one routes file. They had bookings, routes that beat their guesses, and places at the equator, the date line and near the pole. In 820, the plans agreed with a separate solver's. In the other 173, pickups closed during the run, and only the lookups and the saved rows were checked. Nothing panicked, and no leg was bought twice.
- Large markets with more trucks than loads, with shared docks, clustered around cities, with slow roads, and with the trucks in one town and the loads in another.
- Routes files of 200,000 rows that are all kept, too old, in the future or unreadable. Each added under a second.
- Postings with odd JSON, control characters, very long ids, or the years 1 and 9999. Gzip, large pages, HTTP/1.0 and connections that close unannounced.
- HTTPS with a trusted and an untrusted certificate, each token going only with its own requests, and routing servers that limit their rate or answer one request at a time.
- A trucks file that comes from a pipe, is cut short, or has stray quotes or a repeated column. A routes file that's a pipe, a folder or a dangling link. Closed, full and slow outputs.

### Bugs
**1. With the trucks in one town and the loads in another, a run takes minutes, however small its budget.** Squeeze the demo's trucks into 40 by 30 miles around Chicago, and its loads likewise around Indianapolis. No two trucks share a place. From the project's top:

    import sys; sys.path.insert(0, "demo"); import servers
    trucks, loads = servers.make_market(2000, 20000)
    for group, lat, lon in (trucks, 41.9, -87.9), (loads, 39.8, -86.2):
        for each in group:
            each.update(lat=lat + (each["lat"] - 40.5) / 12, lon=lon + (each["lon"] + 89) / 20, trailer="van")
    servers.run("tmp/main", trucks, loads, ["--max-lookups", "100"])

It should take seconds, as the same market does when it's scattered. These are sizes that README.md gives. It warns that two towns take many lookups, and offers `--max-lookups` for that, but says nothing of time. With a budget of 100, the runs took this much computing:

| Trucks | Loads | Trailers | Scattered | In two towns |
|-:|-:|-|-:|-:|
| 2,000 | 20,000 | vans | 9.6 s | 221 s |
| 2,000 | 20,000 | the demo's | 4.3 s | 45 s |
| 2,500 | 2,500 | vans | 3.5 s | 58 s |

With `--max-lookups 0`, the first of those took 219 s to print "No pairings."

Bug 2 above happens here too. After one SIGINT at the 50th lookup, 107 s in, it should print a plan and exit with 1. It died of the signal 60 s later with nothing on standard output, so its 52 lookups were neither used nor reported. So try a fix for those two bugs on this market as well as on yards.

### For the owner to decide
These may be deliberate, but each was seen and could hurt a user.
1. **Stray quotes in a column that isn't used can hide trucks and their bookings.** Take the ticket's two trucks and loads, book T2 on L1, and add a column `notes` with a ditto mark (`"`) in both rows. As CSV, that's one cell, which holds all of T2's row. T2 vanishes, its booked load goes to T1, standard error is empty, and it exits with 0. Notes of `"Big Al` and `doors 102"` also hide T2. The report doesn't say how many trucks were read.
2. **A trucks file that's cut off in its last cell changes a booking.** With `L12` cut to `L1`, the truck is sent to L1, with `Bookings in the plan: 1 of 1` and exit 0. With the whole id cut off, the booking is dropped. The only sign is the missing line ending.
3. **A no-break space inside a name isn't a space,** though the two look the same. With `dry van` trucks, a load whose trailer has a no-break space between those words gets "no truck has the trailer", and the plan is called the best. A booking that differs in that way is said not to be on the board, and its load goes to another truck.
4. **A routing server's rate limit uses up the budget, or ends the buying.** The demo's 30 trucks and 60 loads need 71 routes. At one request a second, with 429 and a Retry-After, they took 228 lookups. At 20 a minute with no Retry-After, it gave the server up after 10 s, and covered 19 loads of the 30 that it could. There's no way to give it a rate.
5. **Two limits aren't in README.md or NOTES.md, and can't be changed.** A reply has to come in 10 s: a routing server that takes 11 s got 12 lookups for two trucks and two loads, and nothing was paired. A page has to fit in 16 MiB: 20,000 loads on one page, each with 700 bytes of notes, gave exit 3.
6. **One posting can spoil the whole run.** A Latin-1 `é`, a raw tab or a `NaN`, even in a field that isn't used, makes its page invalid JSON, so there's no plan. And every uncovered row is padded to the longest id: among 20,000 loads, one id of 2,000 characters made a report of 41 MB, and one of 100,000 made 2 GB.
