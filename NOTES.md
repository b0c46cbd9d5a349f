# Notes

## Open questions about the spec
- **Is a covered load worth any number of empty miles?** Sending no truck at all drives the least, so the spec can't mean miles alone. We take it that the best plan covers the most loads, and has the fewest empty miles among those that do. So a truck may be sent a long way for one more load.
- **Which board and which routing server?** The spec names neither, nor where the trucks come from. README.md gives the two small APIs that we chose, and the trucks are in a CSV file.
- **How fast could an untested route be?** A straight line gives no time. We take it that no route averages over 40 m/s (89 mph) along that line, so a pairing that would be late even then is never paid for.

## Rules that must always hold
1. No truck is sent to two loads, and no load is given to two trucks.
2. A truck only gets a load that suits its trailer and that it can carry.
3. Every recommended pairing has a route that the routing server confirmed, and on it the truck arrives before pickup closes.
4. A plan is only called the best if no untested pairing could improve it.
5. We only pay for routes that a plan chose, and never again for one that we already have.
6. We never use more lookups than we were allowed, and we report all that we used.
