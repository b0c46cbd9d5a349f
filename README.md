# Fewest Empty Miles
This command helps a freight broker decide which truck should pick up which load. It reads your trucks from a file, and the loads from a load board. It then covers as many loads as it can, with the fewest *empty miles*, which are those that a truck drives to get to its pickup.

Road distances come from a routing server that charges for each one, so the program buys as few as it can. It makes a plan with straight lines as guesses, buys the real routes of the pairings that it chose, and plans again until all of them have real routes.

## A first run
You need Stet and Python 3. From the top of this project, build the program, and run it on 4 trucks and 5 loads that the demo makes up. The demo also plays both servers, so nothing is paid for.

    stet build
    python3 demo/servers.py tmp/main 4 5

It prints this report. Your dates and times will differ, since the demo's day begins when you run it.

    TRUCK  LOAD  EMPTY MILES  ARRIVES           PICKS UP          CLOSES
    T1     L2          163.7  2027-01-09 22:02  2027-01-10 07:00  2027-01-10 12:00
    T4     L3          245.3  2027-01-10 01:34  2027-01-10 01:34  2027-01-10 04:00

    UNCOVERED  WHY
    L1         no truck has the trailer and can carry the weight
    L4         each truck that might get there has another load
    L5         each truck that might get there has another load

    Planned at 2027-01-09 15:44. All times are UTC.
    Covers 2 of 5 loads, with 409.0 empty miles.
    Lookups used: 2
    This is the best plan: no untested pairing could improve it.

T1 drives 163.7 miles to L2, and waits there until pickup opens. T4 takes L3, and the other three loads get no truck. The program paid for two routes, and no route that it didn't buy could make a better plan.

It's proved that a plan uses each truck and load at most once, that each pairing has a real route that arrives in time, and that a plan is only called the best if nothing untested could improve it. The proofs rely on a check of the plan as the program runs, and on no road being much shorter or quicker than a straight line. Reading the input, printing the report and speed are only tested. "What's proved" and the two sections after it have the details.

## The words on this page
- A *posting* is the board's entry for one load. One that can't be read is skipped, and the plan then isn't called the best.
- A *pairing* is a truck and the load that it's sent to, and a *plan* is a set of pairings. One plan is *better* than another if it covers more loads, or as many in fewer empty miles.
- A *leg* is the way from a truck's place to a load's, and its *route* is its length and driving time by road.
- A *lookup* is one request to the routing server, about one leg. It counts even if it fails or is a retry. A *round* is one plan and the lookups for it, which are sent in *groups* of up to four at once.
- A route is *confirmed* if it was bought in this run, or was kept from an earlier one.
- A leg is *untested* if it has neither a route nor the server's word that there's "no route". A pairing is untested if its leg is.
- A *guess* stands in for an untested leg's route. It's the straight line less 400 m, driven at 40 m/s. If a real route *beats its guess*, by being shorter or quicker, it's still used, but the plan isn't called the best.

## Running it on your own trucks
Write a file such as trucks.csv, with a row for each truck. The column `booked_load` is optional, and "Bookings" explains it.

    id,lat,lon,trailer,max_weight_lb,free_at,booked_load
    T1,41.8781,-87.6298,van,45000,2027-03-01T08:00:00-06:00,L2
    T2,39.7684,-86.1581,van,45000,2027-03-01T08:00:00-06:00,

In those seven headings, case, spaces, invisible characters, hyphens and underscores don't count, so `Booked Load` will do. If two columns match the same one, the run exits with 2. A column with any other heading, such as `booked`, is ignored with no warning.

Then run the program, with your own two addresses in place of these. "The servers" says what each has to answer. `BOARD_TOKEN` and `ROUTER_TOKEN` are sent as bearer tokens if they're set.

    BOARD_URL=https://board.example ROUTER_URL=https://router.example tmp/main trucks.csv --max-lookups 500

`--max-lookups` is the run's *budget*. Without it, the program buys as many routes as it takes. If it reaches that limit, the routing server fails, or you press Ctrl-C while it's buying, it prints the best plan that the confirmed routes allow, and how much more might be gained. A second Ctrl-C ends the run at once, with no plan.

| Exit code | Meaning |
|-|-|
| 0 | The plan is the best. |
| 1 | The plan is sound, but there may be a better one. |
| 2 | An option, a setting or the trucks file is wrong, or the routes file can't be used. No lookups were used. |
| 3 | The load board couldn't be read. No lookups were used. |
| 4 | The plan couldn't be printed. |

## Bookings
Once you've told a driver to take a load, put its id in that truck's `booked_load`, and a rerun won't move them. A blank cell is no booking.

- A booked truck is paired with its load, even if another plan would have fewer miles or cover more loads. It never gets another load, and its load never goes to a truck that isn't booked on it. "The best plan" is the best one around your bookings.
- A booked pairing has a row like any other, so it has to suit the truck and have a confirmed route that's in time. Booked legs are bought first.
- If any truck is booked, the report says how many have a row, as in `Bookings in the plan: 1 of 2`.
- A booked truck gets no row if its load has left the board, or if it can't take it. Its load stays held for it. If two are booked on one load, only one gets it. Standard error names each booked truck that has no row, and says why:

      empty-miles: truck T1 is booked on load L9, but that load wasn't found on the board

  The plan can still be the best, and exit with 0, unless an untested route might put that booking in it. Clear the cell to free the truck and the load.
- In the reason for an uncovered load, a truck that's booked elsewhere has another load, whether or not that one is still posted. A booked load that only other trucks might reach has the reason "it's booked for a truck that can't take it".

## Places that no road reaches
A truck's position or a dock is sometimes wrong, and lands in a lake. A leg that gets "no route" or status 400 is a *miss*, and counts against the places at both its ends. At its fifth miss in a row, a place is *set aside* for the rest of the run. Only a route to or from it starts its count again. No more lookups are sent for it, its confirmed routes can still be recommended, and its other pairings stay untested. Standard error names each truck and load that's there:

    empty-miles: set aside truck TX: no route in 5 lookups in a row

## Keeping routes between runs
With `--routes FILE`, the program saves what it buys in that *routes file*, so a rerun only pays for the legs that are new. Without it, nothing is kept. If you run this twice, the second run uses no lookups.

    python3 demo/servers.py tmp/main 4 5 --routes tmp/routes.csv

The file is made if it's missing or empty. Each route and each "no route" gets a row, before any further lookup is sent. Failures, including 400, aren't saved. For "no route", meters and seconds are empty.

    from_lat,from_lon,to_lat,to_lon,meters,seconds,bought_at
    41.000000,-88.000000,41.100000,-88.000000,14000,700,2027-03-01T09:00:00Z

- A row is *good* if it's under 7 days old when the file is read. `--keep-days N` changes that, from 1 to 365. Using a row doesn't renew it. Of several good rows for one leg, the newest counts, and on a tie the later. Legs have a direction, and match to six decimals.
- A *kept answer* is such a row from the place of one of this run's trucks to that of one of its loads. The report counts them, as `Kept answers: N`. Other rows don't affect the run.
- A kept answer counts as if it had just been bought. But it uses no budget, and counts neither for nor against setting a place aside or giving the server up. If the kept answers already show a plan to be the best, nothing is bought, and `--max-lookups 0` plans from the file alone.
- A row that's cut off, can't be read, would make a bad reply or is dated in the future is skipped, and standard error gives its line. Those rows, the ones that are too old and the ones that a newer row replaces are removed just before the plan is printed.
- If saving fails, buying stops, standard error says why, the plan is printed from all that we have, and no rows are removed.
- One run uses the file at a time. If it's in use, has another header, or can't be read or written, the run exits with 2 and leaves it as it is. A kill or a power cut doesn't leave it in use, and loses at most the answers to the last four lookups.

## The servers
`GET $BOARD_URL/loads` gives the first page, and `/loads?cursor=NEXT` each later one. On the last, `next` is null, empty or missing.

    {"loads": [{"id": "L1", "lat": 41.59, "lon": -87.35, "trailer": "van", "weight_lb": 30000,
                "opens_at": "2027-03-01T15:00:00Z", "closes_at": "2027-03-01T21:00:00Z"}],
     "next": "page2"}

`GET $ROUTER_URL/route?from=LAT,LON&to=LAT,LON` gives one of these, with status 200:

    {"status": "ok", "meters": 48200, "seconds": 2460}
    {"status": "no_route"}

## Limits
**The plan**
- The best plan covers the most loads, and then has the fewest empty miles. So a truck may be sent a long way for one more load.
- Waiting doesn't count against a load. One that opens next month beats one that opens today and is a mile farther.
- A "no route" is reported as not getting there in time.
- The program assumes that no route averages over 40 m/s (89 mph) along its straight line, so a pairing that would be late even then is never paid for.
- The program assumes that no route is more than 400 m shorter than its straight line. One can be, if a truck or a dock is far from any road that the routing server knows. If that route is never bought, a plan can be wrongly called the best.

**The trucks file**
- A trucks file is refused if one cell holds both a line break and five or more commas, since that's how two stray quotes hide a truck. The run exits with 2 before any request, and gives the line on which that row begins. A real note like that has to lose its line breaks or some commas.
- A trucks file that's cut off in its last cell can't be told from a whole one. A booking on L12 could be read as one on L1.

**The servers**
- The program only speaks the two APIs above.
- A load that leaves the board during the paging can hide another, which is then never seen.
- A reply has to come within 10 seconds, and a page has to fit in 16 MiB. Invalid JSON anywhere in a page means no plan.

**The bill**
- Lookups aren't paced to a server's rate limit, and those that it turns away still count.
- There's no default budget. See "Size and speed" for how large a bill can get.
- Setting a place aside can be a mistake. A good place whose five nearest partners are all bad is set aside too. It isn't kept between runs, so a truck that's still in a lake costs five more lookups each time.

**The routes file**
- The routes file's header has to be its very first line, with no blank line above it.
- The routes file can't tell which routing server a row came from, or whether someone edited it. So keep one file for each server.
- A kept route may be days old, and the road may have changed since. One that beats its guess keeps the plan from being called the best for as long as it's a kept answer.
- A run removes the rows that are too old by its own `--keep-days`, even if another run would still use them.
- The routes file is made and tidied by putting a new one in its place, so its folder has to be writable too.

## What's proved
These rules hold for any trucks, any loads, any rows and any replies from the routing server, in a run that doesn't panic. They share these limits:
- The proofs start from the values that were read, and stop at those that are handed to the report. Reading and printing are only tested.
- That no truck or load is used twice, and that no other plan is better, rest on a check of each plan as it's made. See "What's checked as it runs".
- Wherever plans are compared, they all respect your bookings, and an untested route is taken to be no shorter or quicker than its guess.
- They rely on the claims of Stet's own HTTP client.

**The plan** (src/plan.stet, src/outlook.stet and src/search.stet, in the terms of src/promises.stet):
- No truck or load is in two pairings. No two trucks share an id, and no two loads do. The uncovered loads are exactly those that have no truck.
- Each pairing has the right trailer, is within the truck's weight, and has a confirmed route that arrives before pickup closes.
- A truck leaves when it's free, or at the time of the plan if that's later, and its drive takes as long as its route says. It picks up when it arrives, or waits until pickup opens.
- A booked truck is never sent to another load, and a booked load only goes to a truck that's booked on it.
- If a booked truck suits its load and has a confirmed route that's in time, the load goes to it, or to another truck that's booked on it too. The unmet bookings are exactly those whose truck has no pairing.
- No other plan of confirmed routes is better.
- The plan is called the best exactly when no posting was skipped, no confirmed route beat its guess, and untested legs couldn't make a better plan. If it says how much more could be gained, they can't gain more than that.
- A guess is the straight line between two points less 400 m, driven at 40 m/s.
- Unless buying is stopped early, the search doesn't end while a leg that it could still buy might make a better plan. It can't buy a leg that it has given up after failed lookups, or one at a place that's set aside. If there are no such legs or places, no posting was skipped and no guess was beaten, the plan is called the best.

**The lookups** (src/router.stet, src/lookup.stet, src/budget.stet, src/misses.stet and src/search.stet, in the terms of src/metering.stet and src/promises.stet):
- Each route and each "no route" is a kept answer, or else was read from a reply with status 200 to a lookup of that very leg.
- A leg is only asked about if the best plan so far chose it, for a truck that suits the load and could be in time. That plan is made before each round of lookups, from the confirmed routes and the guesses for the legs that can still be bought.
- A place is set aside exactly at its fifth miss in a row. It stays so, and no new lookup to or from it begins. That every answer is counted toward this, in the order asked, is only tested.
- A leg that has a kept answer is never asked about. If the kept answers already make a plan that nothing could better, the first round buys nothing.
- A leg is never asked about twice at once. Once it gets a whole response, it's never asked about again, unless the status was 401, 402, 403, 408, 429 or 5xx.
- A lookup is at most one request, and counts unless the HTTP client says that it never left. That count is what goes into the report, and it never passes `--max-lookups`.

**The routes file** (src/routes_file/ and src/search.stet):
- A row only counts for its own leg, and only if it's under `--keep-days` old and isn't dated in the future. If a leg has such rows, the newest counts, and on a tie the later.
- The kept answers are exactly the rows that count from a truck's place to a load's.
- With `--routes`, the routes and "no route"s from each group of lookups are written and synced before any more lookups begin. So are the last group's, unless saving fails. That the text which is written says the right thing is only tested.

**The command** (src/main.stet):
- It searches with all the trucks and loads that were read, starts from the kept answers alone, and reports the plan that it found.
- Once its options are accepted, it exits with 0 only if it printed that report and the plan is called the best.

## What's checked as it runs
- The *solver*, which picks the best plan from a list of possible pairings, isn't itself proved. Its answer is checked in every round, before any route is bought for it, and so is each answer that goes into the plan. The check is for using each truck and load once and for being the best, and the program panics if it fails. What's proved is that an answer which passes has those properties.
- Nothing can show that your routing server never beats a guess, so that's checked on each route that's bought.

## What's only tested
No proof covers these jobs. Their tests all use fake servers.

**Reading and printing.** Tests cover how the options, the trucks, the board and the body of a route are read, and how a leg is written into a URL. That includes telling which spellings are the same heading, id or trailer, and refusing a trucks file whose stray quotes may hide a truck. They cover the report's text, its reason for each uncovered load, and its counts of bookings and kept answers. They also cover what standard error says of the trucks and loads that were set aside, and of the bookings that have no row.

**Places.** Tests check that a latitude and a longitude are turned into a point so that a straight line is no longer than the way over the ground, and so that places which agree to six decimals share their routes.

**The search.** Tests check that it ends, that the solver passes its check, that few lookups are used, that booked legs are bought first, and that the time of the plan is read after the last lookup. On small random markets, they compare the plan with the best of all possible plans, and the report's rows with a simple model's.

**Failures.** Tests try servers that fail, stall or refuse, and Ctrl-C. They check when a lookup or a page is tried again, how long the program waits, and when it gives up on a leg or a server.

**The routes file.** Tests cover splitting it into lines, writing and reading a row, the time that a row's age is taken at, and naming skipped rows. They check that a kept "no route" doesn't count toward setting a place aside, that the file is tidied, and that other runs are kept out of it. They check that it loses no more than the last four answers at a kill, a power cut or a disk's failure. Those faults are simulated at the run's file operations, and one real run is killed.

**Speed.** Scripts time whole runs, and how soon the report follows Ctrl-C.

## Size and speed
These were measured with the demo servers, which answer at once. Times are seconds of computing, and varied by up to half from run to run. It takes the most lookups when trucks and loads are about as many, since they then compete.

| Trucks | Loads | Lookups | Time |
|-:|-:|-:|-:|
| 300 | 300 | 1,581 | 0.1 s |
| 500 | 5,000 | 943 | 0.2 s |
| 2,000 | 20,000 | 3,945 | 3.0 s, in 720 MB |
| 1,000 | 1,000 | 5,067 | 0.6 s |
| 1,500 | 1,500 | 12,992 | 2.1 s |
| 2,500 | 2,500 | 16,824 | 3.5 s |

Trucks that are close together take longer. "Vans" means that every truck and load has that trailer, and "unlike" that no two trucks are free at the same time with the same weight limit.

| Trucks | Loads | Where | Lookups | Time | When scattered |
|-|-:|-|-:|-:|-:|
| 2,000 | 20,000 | 20 yards | 3,290 | 3.5 s | 3.0 s |
| 2,000 | 20,000 | 5 yards | 3,229 | 4.0 s | 3.0 s |
| 2,000 | 20,000 | 1 yard | 3,402 | 6.1 s | 3.0 s |
| 2,000 unlike | 20,000 | 1 yard | 3,413 | 11 s | 3.1 s |
| 2,000 vans | 20,000 | 1 yard | 3,395 | 18 s | 6.1 s |
| 2,000 unlike vans | 20,000 | 1 yard | 3,404 | 27 s | 5.3 s |
| 2,000 vans | 20,000 | 2 towns, with a budget | 100 | 7.7 s, in 2.2 GB | 5.5 s |
| 2,500 vans | 2,500 | 25 yards | 7,886 | 7.2 s | 7.2 s |
| 2,500 vans | 2,500 | 2 towns, with a budget | 100 | 3.6 s | 2.0 s |
| 20,000 | 2,000 | the loads at 1 dock | 3,050 | 14 s | 3.1 s |
| 200 vans | 200 | 2 towns, with no budget | 35,875 | 1.6 s | 0.1 s |

Two of those are over five times the scattered market: the unlike vans, by a little, and two towns with no budget, which buys most of its legs. With 2,000 vans and 20,000 loads, in one yard or in two towns, the report came 3 to 5 seconds after Ctrl-C.

Straight lines save little if all the trucks are in one town and all the loads in another, since every pair then looks alike. A truck that no road reaches is soon set aside: one took the 2,000 above from 3,945 lookups to 3,949. But one whose routes are all too slow is tried against every load that it suits, since a route isn't a miss: that took 14,891. `--max-lookups` caps those bills.

Bookings make a run smaller. With half of the 2,000 trucks booked on their loads from the run above, it took 2,841 lookups, and with all of them 2,000.

A routes file of 200,000 rows adds 0.3 s of computing to a run of 200 trucks and 2,000 loads. With 2,000 and 20,000, and every row a kept answer, it adds about 1 s and 90 MB. Each group of lookups also waits for the disk once, which took up to 3 ms.

## Finding your way in the code
`stet test` runs the tests, `stet test --scripts` also runs the scripts in test/ on the built program, and `stet prove` proves the claims. NOTES.md has the rules that must always hold, and the finer ones that this page leaves out.

| For | Look in src/ at |
|-|-|
| The command, and the loop of planning and buying | main, search |
| Reading the trucks and the board, and writing the report | fleet, board, report |
| Trucks, loads, places, legs and guesses | freight, market, geo, roads |
| Which pairings are possible, the plan so far and the final plan | outlook, draft, batches, plan |
| The solver, its speedups and its check | hungarian, hungarian/, assignment |
| Buying routes | router, lookup, budget, misses, failures |
| The routes file | routes_file/ |
| The terms of the claims, and their lemmas | promises, metering, proofs/ |
| Tests of the whole command, by subject | main.tests, scenes/ |
| The fake servers, their markets and the slow model | servers.tests, sample_markets.tests, model.tests |
