# Fewest Empty Miles
Pairs a freight broker's trucks with the loads on a load board. It covers as many loads as it can, with the fewest empty miles. It solves with straight lines as guesses, buys the real routes of the chosen pairs from a metered routing server, and solves again until all are confirmed.

    TRUCK  LOAD  EMPTY MILES  ARRIVES           PICKS UP          CLOSES
    T1     L2          124.3  2027-03-01 12:30  2027-03-01 12:30  2027-03-01 21:00
    T2     L3           80.8  2027-03-01 12:00  2027-03-01 12:00  2027-03-01 21:00

    UNCOVERED  WHY
    L1         each truck that might get there has another load
    L4         no suitable truck can get there in time

    Planned at 2027-03-01 09:00. All times are UTC.
    Covers 2 of 4 loads, with 205.1 empty miles.
    Lookups used: 3
    This is the best plan: no untested pairing could improve it.

## Running it
Build it, and try it on 8 trucks and 12 loads, with made-up servers:

    stet build
    python3 demo/servers.py tmp/main 8 12

With servers of your own:

    BOARD_URL=https://… ROUTER_URL=https://… tmp/main trucks.csv --max-lookups 500

`BOARD_TOKEN` and `ROUTER_TOKEN` are sent as bearer tokens if they're set. Without `--max-lookups`, it buys as many routes as it takes. If it reaches that limit, the routing server fails, or you press Ctrl-C while it's buying, it prints the best plan that the confirmed routes allow, and how much more might be gained.

A truck's position or a dock is sometimes wrong, and lands in a lake. A leg that gets "no route" or status 400 is a *miss*, and counts against the places at both its ends. At its fifth miss in a row, a place is *set aside* for the rest of the run. Only a route to or from it starts its count again. No more lookups are sent for it, its confirmed routes can still be recommended, and its other pairings stay untested. Standard error names each truck and load that's there:

    empty-miles: set aside truck TX: no route in 5 lookups in a row

trucks.csv has a row for each truck:

    id,lat,lon,trailer,max_weight_lb,free_at
    T1,41.8781,-87.6298,van,45000,2027-03-01T08:00:00-06:00

| Exit code | Meaning |
|-|-|
| 0 | The plan is the best. |
| 1 | The plan is sound, but there may be a better one. |
| 2 | An option, a setting or the trucks file is wrong. |
| 3 | The load board couldn't be read. No lookups were used. |
| 4 | The plan couldn't be printed. |

## The servers
`GET $BOARD_URL/loads` gives the first page, and `/loads?cursor=NEXT` each later one. On the last, `next` is null, empty or missing.

    {"loads": [{"id": "L1", "lat": 41.59, "lon": -87.35, "trailer": "van", "weight_lb": 30000,
                "opens_at": "2027-03-01T15:00:00Z", "closes_at": "2027-03-01T21:00:00Z"}],
     "next": "page2"}

`GET $ROUTER_URL/route?from=LAT,LON&to=LAT,LON` gives one of these, with status 200:

    {"status": "ok", "meters": 48200, "seconds": 2460}
    {"status": "no_route"}

## Limits
- The best plan covers the most loads, and then has the fewest empty miles. So a truck may be sent a long way for one more load.
- Waiting doesn't count against a load. One that opens next month beats one that opens today and is a mile farther.
- It only speaks the two APIs above.
- It takes it that no route averages over 40 m/s (89 mph) along its straight line, so a pairing that would be late even then is never paid for.
- It takes it that no route is more than 400 m shorter than its straight line. One can be, if a truck or a dock is far from any road that the routing server knows. If that route is never bought, a plan can be wrongly called the best.
- There's no default budget. See "Size" for how large a bill can get.
- Setting a place aside is a guess. A good place whose five nearest partners are all bad is set aside too.

## What's proved
These hold for any trucks, any loads and any replies from the routing server, in a run that doesn't panic.

**The plan** (src/plan.stet and src/search.stet, in the terms of src/promises.stet):
- No truck or load is in two pairings. No two trucks that were read share an id, and no two loads. A load is listed as uncovered just if it has no truck.
- Each pairing has the right trailer, is within the truck's weight, and has a bought route that arrives before pickup closes.
- A truck's arrival is that route's drive after it's free, or after the time of the plan if that's later. It picks up then, or when pickup opens.
- No other plan of confirmed routes covers more loads, or as many in fewer miles.
- The plan is called the best just if every posting was read, no bought route beat its guess, and no plan with untested pairings could beat it. If it says how much more could be gained, no such plan gains more. Both take it that no untested route is shorter or quicker than its guess.
- A guess is the straight line between two points less 400 m, driven at 40 m/s.
- If the search ends and buying wasn't stopped, no plan beats it without an untested leg that was given up or is at a place that was set aside. If there were none of those legs or places, no guess was beaten and every posting was read, then it's called the best.

**The lookups** (src/router.stet, src/misses.stet and src/search.stet, in the terms of src/metering.stet and src/promises.stet):
- Each bought route, and each "no route", was read from a reply with status 200 to a lookup of that very leg.
- A leg is only asked about if the best plan so far chose it, for a truck that suits the load and could be in time. That's a plan that no other beats, going by the routes that were known as the round began and the guesses for those that could still be bought. This rests on the solver's check, below.
- Once a place is set aside it stays so, and no lookup begins that's to or from it. Given the answers in order, a place is set aside just at its fifth miss in a row. That each answer is counted, and in the order asked, is only tested.
- A leg is never asked about twice at once, nor again after a whole response with any status but 401, 402, 403, 408, 429 or 5xx.
- A lookup is at most one request. Each counts unless the HTTP client says that it never left. That count is what goes into the report, and it never passes `--max-lookups`.

**The command** (src/main.stet) searches with all the trucks and loads that were read, and the report is of that plan. Once its options are accepted, it exits with 0 just if it printed that report and the plan is called the best.

The proofs start from the values that were read, and stop at those that are handed to the report. They rely on the claims of Stet's own HTTP client.

## What's checked as it runs
- The solver itself isn't proved. Its answer is checked in every round, before any route is bought for it, and so is each answer that goes into the plan. The check is for using each truck and load once and for being the best, and the program panics if it fails. What's proved is that an answer which passes has those properties.
- Nothing can show that your routing server never beats a guess, so that's checked on each route that's bought.

## What's only tested
- Turning a latitude and a longitude into a point, so that a straight line is no longer than the way over the ground, and places that agree to six places share their routes.
- Reading the options, the trucks, the board and the body of a route, telling which spellings are the same id or trailer, and writing a leg into a URL.
- The report's text, and the reason that it gives for each uncovered load. Its rows are compared with a model's, on small random markets.
- That the search ends, that the solver passes its check, and that few lookups are used. The plan is compared with trying every plan, on those markets.
- Naming the trucks and loads that were set aside.
- That the time of the plan is read after the last lookup.
- When a lookup or a page is tried again, how long we wait, and when a leg or a server is given up.
- Servers that fail, stall or refuse, and Ctrl-C. All the servers were fakes.

## Size
These were measured with the demo servers, which answer at once. It takes the most lookups when trucks and loads are about as many, since they then compete.

| Trucks | Loads | Lookups | Time |
|-:|-:|-:|-:|
| 300 | 300 | 1,581 | 0.5 s |
| 500 | 5,000 | 943 | 0.6 s |
| 2,000 | 20,000 | 3,945 | 3.5 s, in 740 MB |
| 1,000 | 1,000 | 5,067 | 1.5 s |
| 1,500 | 1,500 | 12,992 | 4.5 s |
| 2,500 | 2,500 | 16,824 | 8 s |

Straight lines save little if all the trucks are in one town and all the loads in another, since every pair then looks alike: 200 of each took 36,134 lookups. A truck that no road reaches is soon set aside: one took the 2,000 above from 3,945 lookups to 3,949. But one whose routes are all too slow is tried against every load that it suits, since a route isn't a miss: that took 14,891. `--max-lookups` caps those bills.
