# Fewest Empty Miles
Pairs a freight broker's trucks with the loads on a load board. It covers as many loads as it can, with the fewest empty miles. It solves with straight lines as guesses, buys the real routes of the chosen pairs from a metered routing server, and solves again until all are confirmed.

    TRUCK  LOAD  EMPTY MILES  ARRIVES           PICKS UP          CLOSES
    T1     L2          124.3  2027-03-01 12:30  2027-03-01 12:30  2027-03-01 21:00
    T2     L3           80.8  2027-03-01 12:00  2027-03-01 12:00  2027-03-01 21:00

    UNCOVERED  WHY
    L1         each truck that might get there has another load
    L4         no suitable truck can get there in time

    Planned at 2027-03-01 09:00. All times are UTC.
    Covers 2 of 4 loads, with 205.1 empty miles.
    Lookups used: 3
    This is the best plan: no untested pairing could improve it.

## Running it
Build it, and try it on 8 trucks and 12 loads, with made-up servers:

    stet build
    python3 demo/servers.py tmp/main 8 12

With servers of your own:

    BOARD_URL=https://… ROUTER_URL=https://… tmp/main trucks.csv --max-lookups 500

`BOARD_TOKEN` and `ROUTER_TOKEN` are sent as bearer tokens if they're set. Without `--max-lookups`, it buys as many routes as it takes. If it reaches that limit, the routing server fails, or you press Ctrl-C while it's buying, it prints the best plan that the confirmed routes allow, and how much more might be gained. A second Ctrl-C ends the run at once, with no plan.

A truck's position or a dock is sometimes wrong, and lands in a lake. A leg that gets "no route" or status 400 is a *miss*, and counts against the places at both its ends. At its fifth miss in a row, a place is *set aside* for the rest of the run. Only a route to or from it starts its count again. No more lookups are sent for it, its confirmed routes can still be recommended, and its other pairings stay untested. Standard error names each truck and load that's there:

    empty-miles: set aside truck TX: no route in 5 lookups in a row

trucks.csv has a row for each truck. The column `booked_load` is optional.

    id,lat,lon,trailer,max_weight_lb,free_at,booked_load
    T1,41.8781,-87.6298,van,45000,2027-03-01T08:00:00-06:00,L2
    T2,39.7684,-86.1581,van,45000,2027-03-01T08:00:00-06:00,

In those seven headings, case, spaces, invisible characters, hyphens and underscores don't count, so `Booked Load` will do. If two columns match the same one, the run exits with 2. A column with any other heading, such as `booked`, is ignored with no warning.

| Exit code | Meaning |
|-|-|
| 0 | The plan is the best. |
| 1 | The plan is sound, but there may be a better one. |
| 2 | An option, a setting or the trucks file is wrong, or the routes file can't be used. No lookups were used. |
| 3 | The load board couldn't be read. No lookups were used. |
| 4 | The plan couldn't be printed. |

## Bookings
Once you've told a driver to take a load, put its id in that truck's `booked_load`, and a rerun won't move them. A blank cell is no booking.

- A booked truck is paired with its load, even if another plan would have fewer miles or cover more loads. It never gets another load, and its load never goes to a truck that isn't booked on it. "The best plan" is the best one around your bookings.
- A booked pairing has a row like any other, so it has to suit the truck and have a confirmed route that's in time. Booked legs are bought first.
- If any truck is booked, the report says how many have a row, as in `Bookings in the plan: 1 of 2`.
- A booked truck gets no row if its load has left the board, or if it can't take it. Its load stays held for it. If two are booked on one load, only one gets it. Standard error names each booked truck that has no row, and says why:

      empty-miles: truck T1 is booked on load L9, but that load wasn't found on the board

  The plan can still be the best, and exit with 0, unless an untested route might put that booking in it. Clear the cell to free the truck and the load.
- In the reason for an uncovered load, a truck that's booked elsewhere has another load, whether or not that one is still posted. A booked load that only other trucks might reach has the reason "it's booked for a truck that can't take it".

## Keeping routes between runs
With `--routes FILE`, a rerun only pays for the legs that are new. Without it, nothing is kept.

    tmp/main trucks.csv --routes routes.csv

The file is made if it's missing or empty. Each route and each "no route" gets a row, before any further lookup is sent. Failures, including 400, aren't saved. For "no route", meters and seconds are empty.

    from_lat,from_lon,to_lat,to_lon,meters,seconds,bought_at
    41.000000,-88.000000,41.100000,-88.000000,14000,700,2027-03-01T09:00:00Z

- A row is *good* if it's under 7 days old when the file is read. `--keep-days N` changes that, from 1 to 365. Using a row doesn't renew it. Of several good rows for one leg, the newest counts, and on a tie the later. Legs have a direction, and match to six decimals.
- A *kept answer* is such a row from the place of one of this run's trucks to that of one of its loads. The report counts them, as `Kept answers: N`. Other rows don't affect the run.
- A kept answer counts as if it had just been bought. But it uses no budget, and counts neither for nor against setting a place aside or giving the server up. If the kept answers already show a plan to be the best, nothing is bought, and `--max-lookups 0` plans from the file alone.
- A row that's cut off, can't be read, would make a bad reply or is dated in the future is skipped, and standard error gives its line. Those rows, the ones that are too old and the ones that a newer row replaces are removed just before the plan is printed.
- If saving fails, buying stops, standard error says why, the plan is printed from all that we have, and no rows are removed.
- One run uses the file at a time. If it's in use, has another header, or can't be read or written, the run exits with 2 and leaves it as it is. A kill or a power cut doesn't leave it in use, and loses at most the answers to the last four lookups.

## The servers
`GET $BOARD_URL/loads` gives the first page, and `/loads?cursor=NEXT` each later one. On the last, `next` is null, empty or missing.

    {"loads": [{"id": "L1", "lat": 41.59, "lon": -87.35, "trailer": "van", "weight_lb": 30000,
                "opens_at": "2027-03-01T15:00:00Z", "closes_at": "2027-03-01T21:00:00Z"}],
     "next": "page2"}

`GET $ROUTER_URL/route?from=LAT,LON&to=LAT,LON` gives one of these, with status 200:

    {"status": "ok", "meters": 48200, "seconds": 2460}
    {"status": "no_route"}

## Limits
- The best plan covers the most loads, and then has the fewest empty miles. So a truck may be sent a long way for one more load.
- Waiting doesn't count against a load. One that opens next month beats one that opens today and is a mile farther.
- A trucks file is refused if one cell holds both a line break and five or more commas, since that's how two stray quotes hide a truck. The run exits with 2 before any request, and gives the line on which that row begins. A real note like that has to lose its line breaks or some commas.
- A trucks file that's cut off in its last cell can't be told from a whole one. A booking on L12 could be read as one on L1.
- It only speaks the two APIs above.
- A load that leaves the board during the paging can hide another, which is then never seen.
- A reply has 10 seconds, and a page 16 MiB. Invalid JSON anywhere in a page means no plan.
- Lookups aren't paced to a server's rate limit, and those that it turns away still count.
- A "no route" is reported as not getting there in time.
- It takes it that no route averages over 40 m/s (89 mph) along its straight line, so a pairing that would be late even then is never paid for.
- It takes it that no route is more than 400 m shorter than its straight line. One can be, if a truck or a dock is far from any road that the routing server knows. If that route is never bought, a plan can be wrongly called the best.
- The routes file's header has to be its very first line, with no blank line above it.
- The routes file can't tell which routing server a row came from, or whether someone edited it. So keep one file for each server.
- A kept route may be days old, and the road may have changed since. One that beats its guess keeps the plan from being called the best for as long as it's a kept answer.
- A run removes the rows that are too old by its own `--keep-days`, even if another run would still use them.
- The routes file is made and tidied by putting a new one in its place, so its folder has to be writable too.
- There's no default budget. See "Size" for how large a bill can get.
- Setting a place aside is a guess. A good place whose five nearest partners are all bad is set aside too. It isn't kept between runs, so a truck that's still in a lake costs five more lookups each time.

## What's proved
These rules hold for any trucks, any loads, any rows and any replies from the routing server, in a run that doesn't panic. They share these limits:
- The proofs start from the values that were read, and stop at those that are handed to the report. Reading and printing are only tested.
- That no truck or load is used twice, and that no other plan is better, rest on a check of each of the solver's answers. See "What's checked as it runs".
- Wherever plans are compared, they all respect your bookings, and an untested route is taken to be no shorter or quicker than its guess.
- They rely on the claims of Stet's own HTTP client.

A *leg* is the way from a truck's place to a load's. Its route is *confirmed* if it was bought in this run or is a kept answer. A leg is *untested* if it has neither a route nor a "no route". One plan is *better* than another if it covers more loads, or as many in fewer empty miles.

**The plan** (src/plan.stet and src/search.stet, in the terms of src/promises.stet):
- No truck or load is in two pairings. No two trucks share an id, and no two loads do. The uncovered loads are exactly those that have no truck.
- Each pairing has the right trailer, is within the truck's weight, and has a confirmed route that arrives before pickup closes.
- A truck leaves when it's free, or at the time of the plan if that's later, and its drive takes as long as its route says. It picks up when it arrives, or waits until pickup opens.
- A booked truck is never sent to another load, and a booked load only goes to a truck that's booked on it.
- If a booked truck suits its load and has a confirmed route that's in time, the load goes to it, or to another truck that's booked on it too. The unmet bookings are exactly those whose truck has no pairing.
- No other plan of confirmed routes is better.
- The plan is called the best exactly when no posting was skipped, no confirmed route beat its guess, and untested legs couldn't make a better plan. If it says how much more could be gained, they can't gain more than that.
- A guess is the straight line between two points less 400 m, driven at 40 m/s.
- Unless buying is stopped early, the search doesn't end while a leg that it could still buy might make a better plan. It can't buy a leg that it has given up, or one at a place that's set aside. If there are no such legs or places, no posting was skipped and no guess was beaten, the plan is called the best.

**The lookups** (src/router.stet, src/misses.stet and src/search.stet, in the terms of src/metering.stet and src/promises.stet):
- Each route and each "no route" is a kept answer, or else was read from a reply with status 200 to a lookup of that very leg.
- A leg is only asked about if the best plan so far chose it, for a truck that suits the load and could be in time. That plan is made before each round of lookups, from the confirmed routes and the guesses for the legs that can still be bought.
- A place is set aside exactly at its fifth miss in a row. It stays so, and no new lookup to or from it begins. That every answer is counted toward this, in the order asked, is only tested.
- A leg that has a kept answer is never asked about. If the kept answers already make a plan that nothing could better, the first round buys nothing.
- A leg is never asked about twice at once. Once it gets a whole response, it's never asked about again, unless the status was 401, 402, 403, 408, 429 or 5xx.
- A lookup is at most one request, and counts unless the HTTP client says that it never left. That count is what goes into the report, and it never passes `--max-lookups`.

**The routes file** (src/sheet.stet and src/search.stet):
- A row only counts for its own leg, and only if it's under `--keep-days` old and isn't dated in the future. If a leg has such rows, the newest counts, and on a tie the later.
- The kept answers are exactly the rows that count from a truck's place to a load's.
- With `--routes`, the routes and "no route"s from each group of lookups are written and synced before any more lookups begin. So are the last group's, unless saving fails. That the text which is written says the right thing is only tested.

**The command** (src/main.stet):
- It searches with all the trucks and loads that were read, starts from the kept answers alone, and reports the plan that it found.
- Once its options are accepted, it exits with 0 only if it printed that report and the plan is called the best.

## What's checked as it runs
- The solver itself isn't proved. Its answer is checked in every round, before any route is bought for it, and so is each answer that goes into the plan. The check is for using each truck and load once and for being the best, and the program panics if it fails. What's proved is that an answer which passes has those properties.
- Nothing can show that your routing server never beats a guess, so that's checked on each route that's bought.

## What's only tested
- Turning a latitude and a longitude into a point, so that a straight line is no longer than the way over the ground, and places that agree to six places share their routes.
- Refusing a trucks file whose stray quotes may hide a truck.
- Reading the options, the trucks, the board and the body of a route, telling which spellings are the same heading, id or trailer, and writing a leg into a URL.
- The report's text, and the reason that it gives for each uncovered load. Its rows are compared with a model's, on small random markets.
- That the search ends, that the solver passes its check, and that few lookups are used. The plan is compared with trying every plan, on those markets.
- How long a run takes, and how soon the report follows Ctrl-C.
- Naming the trucks and loads that were set aside.
- The report's count of bookings, what standard error says of those that have no row, and that booked legs are bought first.
- Splitting the routes file into lines, writing and reading a row, the time that its age is taken at, naming skipped rows, and the count of kept answers in the report.
- That a kept "no route" doesn't count toward setting a place aside.
- Tidying the routes file, keeping other runs out of it, and that it loses nothing else at a kill, a power cut or a disk's failure. Those faults are simulated at the run's file operations, and one real run is killed.
- That the time of the plan is read after the last lookup.
- When a lookup or a page is tried again, how long we wait, and when a leg or a server is given up.
- Servers that fail, stall or refuse, and Ctrl-C. All the servers were fakes.

## Size
These were measured with the demo servers, which answer at once. Times are seconds of computing, and varied by up to half from run to run. It takes the most lookups when trucks and loads are about as many, since they then compete.

| Trucks | Loads | Lookups | Time |
|-:|-:|-:|-:|
| 300 | 300 | 1,581 | 0.1 s |
| 500 | 5,000 | 943 | 0.2 s |
| 2,000 | 20,000 | 3,945 | 3.0 s, in 720 MB |
| 1,000 | 1,000 | 5,067 | 0.6 s |
| 1,500 | 1,500 | 12,992 | 2.1 s |
| 2,500 | 2,500 | 16,824 | 3.5 s |

Trucks that are close together take longer. "Vans" means that every truck and load has that trailer, and "unlike" that no two trucks are free at the same time with the same weight limit.

| Trucks | Loads | Where | Lookups | Time | When scattered |
|-|-:|-|-:|-:|-:|
| 2,000 | 20,000 | 20 yards | 3,290 | 3.5 s | 3.0 s |
| 2,000 | 20,000 | 5 yards | 3,229 | 4.0 s | 3.0 s |
| 2,000 | 20,000 | 1 yard | 3,402 | 6.1 s | 3.0 s |
| 2,000 unlike | 20,000 | 1 yard | 3,413 | 11 s | 3.1 s |
| 2,000 vans | 20,000 | 1 yard | 3,395 | 18 s | 6.1 s |
| 2,000 unlike vans | 20,000 | 1 yard | 3,404 | 27 s | 5.3 s |
| 2,000 vans | 20,000 | 2 towns, with a budget | 100 | 7.7 s, in 2.2 GB | 5.5 s |
| 2,500 vans | 2,500 | 25 yards | 7,886 | 7.2 s | 7.2 s |
| 2,500 vans | 2,500 | 2 towns, with a budget | 100 | 3.6 s | 2.0 s |
| 20,000 | 2,000 | the loads at 1 dock | 3,050 | 14 s | 3.1 s |
| 200 vans | 200 | 2 towns, with no budget | 35,875 | 1.6 s | 0.1 s |

Two of those are over five times the scattered market: the unlike vans, by a little, and two towns with no budget, which buys most of its legs. With 2,000 vans and 20,000 loads, in one yard or in two towns, the report came 3 to 5 seconds after Ctrl-C.

Straight lines save little if all the trucks are in one town and all the loads in another, since every pair then looks alike. A truck that no road reaches is soon set aside: one took the 2,000 above from 3,945 lookups to 3,949. But one whose routes are all too slow is tried against every load that it suits, since a route isn't a miss: that took 14,891. `--max-lookups` caps those bills.

Bookings make a run smaller. With half of the 2,000 trucks booked on their loads from the run above, it took 2,841 lookups, and with all of them 2,000.

A routes file of 200,000 rows adds 0.3 s of computing to a run of 200 trucks and 2,000 loads. With 2,000 and 20,000, and every row a kept answer, it adds about 1 s and 90 MB. Each group of lookups also waits for the disk once, which took up to 3 ms.
