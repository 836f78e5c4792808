# Notes

## Open questions about the spec
- **Can a claim be negative, as a recovery might be?** It's assumed not, and no region is asked. If one holds such claims and counts truthfully, the result is wrong with no warning: -500, -200, -100, 7 and 9 have a median of 0. Likewise, a claim of 10^15 centimes or more is taken for one just under that. The alternatives are to widen the range, or to have the regions confirm a result that lies at either end of it.
- **Which percentile?** The spec doesn't choose among the definitions. Percentile p of n claims is the claim at rank ⌈p × n / 100⌉, and at least rank 1 (the "nearest rank"), so it's always a real claim's amount.
- **Which median?** For an even number of claims, `median` is the mean of the two middle claims, and may end in half a centime. Percentile 50 is the lower of the two.
- **Is a region that has hung up "missing"?** No, as long as it has fixed a snapshot and its counts so far settle the result. A region is missing if it has no snapshot, or owes a count.
- **May a region learn a result?** It can't ask for one, but the amounts that it's asked about close in on the result, often to the centime. The spec's way of searching makes that unavoidable, so it's accepted.
- **Must anything outlast a restart?** The spec doesn't ask for it, so nothing is saved. After a restart the regions fix their snapshots and are asked again, and their answers can't be checked against those from before it.
- **How long is a region held to its counts?** For its current snapshot and the ten before it. An older name starts afresh, so the same name can then give a different result. The alternative is to refuse any name that's been forgotten.
- **May a region go back to an earlier snapshot?** Yes, so an old process that calls in again turns the results back to its older claims, which only their SNAPSHOT line shows. The alternative is to refuse a snapshot that's been replaced.
- **Is a snapshot still trusted after a contradiction?** Yes: only that line is refused. But a contradiction may mean that the claims changed under the name, and then a result can mix the old with the new. The alternative is to withhold results until the region fixes a new name.
- **Does each analyst need a share of its own?** None has one. One analyst can hold all 1,000 waiting targets, for up to a minute after it hangs up, or take all the free connections, which keeps a region from calling in. The alternative is a quota for each token.

## Rules that must always hold
1. If the regions tell the truth, each amount that I'm given is the one that sorting all their claims together would give.
2. The counts that come with an amount are the regions' own, and they prove it.
3. An answer that contradicts a region's earlier counts is refused and changes nothing. A truthful one is never called a contradiction.
4. I never get a result that leaves a region out.
5. I never get a result that mixes answers from two snapshots of one region.
6. A region is asked only for counts, and never for one that its earlier answers already settle.
7. Only a region can speak for itself, and only an analyst can ask for results.

## Other rules
- The server doesn't start unless REGION_TOKENS names exactly the four regions, and shares no token with ANALYST_TOKENS.
- A region with no claims still has to fix a snapshot, of size 0. No region is asked anything until all four have one.
- A region's latest SNAPSHOT wins, whichever connection sent it. A FIND that's under way carries on with the new snapshot, and the other regions' counts are kept.
- A region that goes back to one of its last ten replaced snapshots is held to that one's size and counts. An older name starts afresh, and a connection that fixed it before it was forgotten gets `ERR stale` until it fixes it again.
- A count that was accepted can't be taken back. A region that finds a mistake fixes a snapshot under a new name.
- Any SNAPSHOT that's well formed closes its connection's open question. After one that's refused as a contradiction, the connection has no snapshot.
- An `IDLE` closes the open question too, and a new `BELOW` replaces it.
- A line that has no newline by a hang-up, or 30 seconds after it began, is dropped with no reply, and the connection is closed.
- A percentile may be spelled in any way that gives whole hundredths, such as `+50`, `50.000` or `5e1`. It's never rounded.
- A FIND gives all of its targets or none, in the order that they were asked for. If the analyst hangs up, it may go on for the rest of its 60 seconds.
- A connection is closed after a minute of silence before HELLO, or ten minutes after it. A shutdown ends a waiting NEXT or FIND with no reply.
