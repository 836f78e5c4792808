# Notes

## Rules that must always hold
1. If the regions tell the truth, each amount, count and total in a result is what sorting or counting all the claims of just the snapshots that it names would give, whatever claims they hold.
2. Each count in a result is one that its region gave, or that follows from its answers and its snapshot's size alone. Together they prove a percentile's or a middle claim's amount.
3. A result uses exactly one snapshot from every region in every portfolio that its FIND named, with the name that it insisted on, if any. It never mixes in another snapshot's answers, nor counts of another set of claims, so long as a region's name or digest changes whenever its claims do.
4. An answer that contradicts its snapshot's earlier counts is refused and changes nothing. A truthful one is never called a contradiction, even at 0 or at an end of the range.
5. Nothing that a region says in one portfolio changes the snapshots or counts of another.
6. A snapshot is asked only for counts, only on behalf of FINDs that include it, and never for one that its earlier answers already settle.
7. No snapshot is asked about a negative amount until it has itself counted a claim below 0.
8. No question has more amounts than its snapshot has left of its 500,000 counts, and `ERR full` to a FIND names only snapshots that have given them all and owe it another.
9. A FIND that's waiting for a region never holds up another that doesn't need that snapshot, apart from its share of the 1,000 waiting targets. A FIND that has all its snapshots never gets `ERR busy` because of FINDs that lack one, and is never ended to make room.
10. Only a region can speak for itself, and only an analyst can ask for results or list the portfolios.
11. Analysts and other regions never see a digest.

## Other rules
- To keep rule 7, `under:` with a negative amount first needs the count below 0 from all of the FIND's snapshots. Only then do those with a claim below 0 owe it the count for the amount itself.
- A region that has hung up isn't missing if its counts settle the result. While a FIND lacks some snapshots, just those are missing. After that, those that owe it a count are.
- Nothing outlasts a restart. The regions then fix their snapshots and are asked again, and aren't held to their earlier counts.
- A contradiction refuses only that line, and the snapshot is still used.
- One analyst can hold all 1,000 waiting targets with FINDs that have their snapshots, or all the free connections.
- FINDs make room strictly in the order that they came, so a small old one ends even if the next would have been enough alone. What counts is whether one lacks a snapshot at that moment, as when a name that it insists on has been replaced.
- The server doesn't start unless REGION_TOKENS names exactly the four regions, and shares no token with ANALYST_TOKENS.
- A region with no claims still has to fix a snapshot, of size 0, in each portfolio that a FIND names.
- A region's latest SNAPSHOT in a portfolio wins, whichever connection sent it. A FIND that's under way carries on with the new snapshot, unless it insists on another name, and the other snapshots' counts are kept.
- A name that has been forgotten starts a new snapshot, and a connection that fixed it before then gets `ERR stale` until it fixes it again.
- A region uses a portfolio from its first SNAPSHOT there that's accepted until a restart, and can't give one up. A FIND uses up none of the 100.
- A snapshot's 500,000 counts are for all the FINDs that include it, alone or combined, and for every kind of target. When they don't all fit, it's asked about the lowest amounts.
- An open question reserves none of its snapshot's counts, so a silent old connection can't keep a new one from being asked.
- A count that was accepted can't be taken back. A region that finds a mistake fixes a snapshot under a new name.
- Any SNAPSHOT that's well formed closes its connection's open question, and a malformed one changes nothing. After one that's refused as a contradiction or as full, the connection has no snapshot.
- An `IDLE` closes the open question too, and a new `BELOW` replaces it.
- A line that has no newline by a hang-up, or 30 seconds after it began, is dropped with no reply, and the connection is closed.
- A malformed line gets `ERR bad` even from a role that doesn't have the command, so a region's `PORTFOLIOS motor` does.
- Any run of spaces or tabs separates a line's words, and a line may end with a carriage return before its newline.
- A percentile may be spelled in any way that gives whole hundredths, such as `+50`, `50.000` or `5e1`. It's never rounded.
- A FIND gives all of its targets or none.
- A connection is closed after a minute of silence before HELLO, or ten minutes after it. A shutdown ends a waiting NEXT or FIND with no reply.
