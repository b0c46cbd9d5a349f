# Notes

## Rules that must always hold
1. No truck is sent to two loads, and no load is given to two trucks.
2. A truck only gets a load that suits its trailer and that it can carry.
3. Every recommended pairing arrives before pickup closes, on a route that was bought in this run, or on a whole, good row of the routes file for that very leg.
4. A plan is only called the best if no untested pairing that the bookings allow could improve it, including those of a place that was set aside.
5. We only pay for routes that the best plan so far chose. We never pay again for one that we already have, whether it was bought in this run or is a kept answer, and we pay for no new lookup to or from a place once it's set aside.
6. We never use more lookups than we were allowed, and we report all that we used, even after one Ctrl-C during the buying. That Ctrl-C brings a sound plan too, however long it takes.
7. However a run ends, even if it's killed, the routes file loses no good answer, except those of the last four lookups sent.
8. A booking is never given up to save miles or to cover more loads. So a booked truck is never sent to another load, and a booked load never goes to a truck that isn't booked on it.
9. How a heading is capitalized or spaced, which space a name was typed with, or a stray quote, never silently costs a truck or a booking.

## Other rules

### Pairings
- A load may weigh exactly the truck's limit, but arriving just as pickup closes is too late. Drivers' rest breaks aren't counted.
- The time of the plan is read again for each round, so a pairing that has become late during the lookups is dropped.
- Of two trucks that are booked on one load, the nearer one that can take it gets the row.

### Reading the trucks and the board
- In ids and trailers' names, spaces at either end, invisible characters and how an accent was typed don't count. Inside one, each of Unicode's white space characters, including a tab or a line break, counts and is printed as one ordinary space. Case counts in an id, but not in a trailer's name. A `booked_load` cell is blank if nothing in it counts.
- In a heading, any dash counts as a hyphen, and control characters as invisible. A quote mark doesn't count either, because of rule 9.
- The limit on a cell with a line break and five commas holds for headings too. A line break is LF or CR.
- A truck that's listed twice is an error. A load that's on the board twice counts once, as it was seen last.
- A skipped posting is named on standard error. If it's a load's last posting, that load counts as not on the board, even if a truck is booked on it.
- If a whole page can't be read in four tries, or a cursor comes around again, there's no plan. A page isn't tried again after a 4xx other than 408 or 429, or if the board asks for a wait of over two minutes.

### Buying routes
- A round's booked legs go from the shortest up, and then so do its others. A reply that comes during the round doesn't change which legs it buys, unless it sets a place aside or stops the buying.
- A route's meters and seconds are rounded up, whether they come from a reply or from the routes file. One that's negative, or over 100,000 km or a billion seconds, is a bad reply.
- A lookup that times out, is lost, or gets 408, 429 or 5xx is tried again, until three tries in a row bring its group nothing. A Retry-After holds up every lookup. An error's status counts even if its body breaks off. Any other bad reply isn't tried again. The search goes on without such a leg.
- A leg that got 400 or was given up is still untested, also once its place is set aside, and the reason for an uncovered load treats it so.
- Buying stops after eight legs in a row are given up, at a 401, 402 or 403, or if the server asks for a wait of over two minutes. A leg that got 400 isn't counted among the eight if it shares a place with an earlier leg of that row that got 400, whether or not that one was counted. Legs that aren't sent because their place is set aside don't count, and don't end the row.
- SIGTERM stops the buying as Ctrl-C does.

### Setting a place aside
- When misses are counted, a retry takes its turn when it's sent again, whichever reply comes first. A leg from a place to itself is one miss.
- When a place is set aside, lookups that are under way are finished, counted and used, but not tried again. The rest of that round's legs are still bought.
- The trucks and then the loads that were set aside are named when the buying ends. The booked trucks that have no row come next, in the file's order.

### The routes file
- The file is opened after the trucks are read and before the board is. It stays in use until just before the plan is printed. A run that can't read the board removes no rows.
- A row is dated when it's saved, rounded down to a second. That's once all the lookups that were sent with it have ended.
- Each line after the header is one row. Quotes, spaces around a cell, CR LF and a byte-order mark are allowed, and blank lines after the header are ignored. A last row that has all of its date is whole, even with no line ending.
- A row's coordinates are rounded to six decimals. A row with just one of meters and seconds is skipped. A row that's too old isn't named.
- Rows that stay keep their order and their spelling. The file is only rewritten if a row has to go.
- If something else replaces the file or changes its size during a run, the next save fails, and the file isn't tidied.
- A failure to tidy is named on standard error. Neither that nor a failure to save changes the exit code, which only says whether the plan is the best.
