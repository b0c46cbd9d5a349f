# Notes

## Open questions about the spec
None.

## Rules that must always hold
1. No truck is sent to two loads, and no load is given to two trucks.
2. A truck only gets a load that suits its trailer and that it can carry.
3. Every recommended pairing arrives before pickup closes, on a route that was bought in this run, or on a whole, good row of the routes file for that very leg.
4. A plan is only called the best if no untested pairing that the bookings allow could improve it, including those of a place that was set aside.
5. We only pay for routes that the best plan so far chose, and never again for one that we already have, whether it was bought in this run or is a kept answer.
6. We never use more lookups than we were allowed, and we report all that we used.
7. Once a place is set aside, we pay for no new lookup to or from it.
8. However a run ends, even if it's killed, the routes file loses no good answer, except those of the last four lookups sent.
9. A booked truck is never sent to another load.
10. A booking is never given up to save miles or to cover more loads. So a booked load never goes to a truck that isn't booked on it.
11. How a heading is capitalized or spaced, which space a name was typed with, or a stray quote, never silently costs a truck or a booking.
12. After one Ctrl-C during the buying, we print a sound plan and the count of all the lookups used, however long that takes.

## Other rules
- A truck leaves when it's free, or at the time of the plan if that's later. Arriving just as pickup closes is too late. A truck that's early waits, and drivers' rest breaks aren't counted.
- The time of the plan is read again for each round, so a pairing that has become late during the lookups is dropped.
- In ids and trailers' names, spaces at either end, invisible characters and how an accent was typed don't count. Inside one, each of Unicode's white space characters, including a tab or a line break, counts and is printed as one ordinary space. Case counts in an id, but not in a trailer's name.
- In a heading, any dash counts as a hyphen, and control characters as invisible. A quote mark doesn't count either, because of rule 11.
- The limit on a cell with a line break and five commas holds for headings too. A line break is LF or CR.
- A `booked_load` cell is blank if it has only spaces and invisible characters. A booked load whose posting can't be read counts as not on the board.
- Two bookings on one load aren't an error. The nearest of those trucks that can take it gets the row.
- A load may weigh exactly the truck's limit.
- If a bought route is shorter or quicker than its guess, it's used, but the plan isn't called the best.
- Trucks and loads with the same coordinates, to six places, share their routes.
- A route's meters and seconds are rounded up. One that's negative, or over 100,000 km or a billion seconds, is a bad reply.
- A truck that's listed twice is an error. A load that's on the board twice counts once, as it was seen last, and is left out if that last posting can't be read.
- A posting that can't be read is named on standard error and skipped, and the plan isn't called the best. If a whole page can't be read in four tries, or a cursor comes around again, there's no plan. A page isn't tried again after a 4xx other than 408 or 429, or if the board asks for a wait of over two minutes.
- Every request that may have reached the routing server counts as a lookup, including failed ones and retries.
- The best plan so far is the best on what's known at the start of a round, without the legs that were given up or set aside. A reply that comes during the round doesn't change which legs it buys, unless it sets a place aside or stops the buying.
- Up to four routes are asked for at once, a round's booked legs first and then its others, each from the shortest up.
- A lookup that times out, is lost, or gets 408, 429 or 5xx is tried again, until three tries in a row bring its group nothing. A Retry-After holds up every lookup. An error's status counts even if its body breaks off. Any other bad reply isn't tried again. The search goes on without such a leg, which still counts as untested.
- Misses are counted in the order that the lookups were sent, whichever reply comes first, and a retry takes its turn when it's sent again. A leg from a place to itself is one miss.
- When a place is set aside, lookups that are under way are finished, counted and used, but not tried again. A route among them doesn't bring the place back. The rest of that round's legs are still bought.
- A leg that got 400 is untested, also once its place is set aside, and the reason for an uncovered load treats it so.
- SIGTERM stops the buying as Ctrl-C does.
- The trucks and then the loads that were set aside are named when the buying ends. The booked trucks that have no row come next, in the file's order.
- Buying stops after eight legs in a row are given up, at a 401, 402 or 403, or if the server asks for a wait of over two minutes. A leg that got 400 isn't counted among the eight if it shares a place with an earlier leg of that row that got 400, whether or not that one was counted. Legs that aren't sent because their place is set aside don't count, and don't end the row.
- The routes file is opened after the trucks are read and before the board is. It stays in use until just before the plan is printed. A run that can't read the board removes no rows.
- A row is dated when it's saved, rounded down to a second. That's once all the lookups that were sent with it have ended.
- The routes file's header has to be its very first line, and each later line is one row. Quotes, spaces around a cell, CR LF and a byte-order mark are allowed, and blank lines after the header are ignored. A last row that has all of its date is whole, even with no line ending.
- A row's coordinates are rounded to six decimals, and its meters and seconds are rounded up. A row with just one of meters and seconds is skipped. A row that's too old isn't named.
- Rows that stay keep their order and their spelling. The file is only rewritten if a row has to go.
- If something else replaces the routes file or changes its size during a run, the next save fails, and the file isn't tidied.
- A failure to save or to tidy is named on standard error, and doesn't change the exit code, which only says whether the plan is the best.
