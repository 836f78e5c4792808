# Median Across Four Regions

A TCP server that finds the exact median, and any percentiles, of the claims that an insurer's four language regions hold. The claim lists stay in the regions. Each region calls in, fixes a snapshot, and answers rounds of questions of one kind: how many of your claims are below these amounts? An analyst gets the amounts, and the counts that prove them. An analyst can also start from an amount, and ask how many claims are under it.

Claims are kept by portfolio, such as motor or health, and one search can cover up to ten portfolios together.

All the percentiles that are wanted share their rounds, and a count that's known isn't asked for again. A claim of a few thousand francs takes about 25 rounds, and none takes more than 56. Counting the claims under an amount takes one round, or up to two if it's negative.

## Try it
In bash, with Python for the sample regions:

    stet build
    export REGION_TOKENS=german:german-example-token,french:french-example-token,italian:italian-example-token,romansh:romansh-example-token
    export ANALYST_TOKENS=ann:analyst-example-token
    tmp/main --listen 127.0.0.1:7400 & server=$!
    sleep 1

    region() { echo "$2" | TOKEN=$1-example-token demo/region.py 127.0.0.1:7400 "$1" 2026-q4 $3; }
    region german "12000 250000 48050 990000" &
    region french "31000 75025" &
    region italian "18000 1500000 64000" &
    region romansh "52500" &

    exec 3<> /dev/tcp/127.0.0.1/7400
    printf 'HELLO analyst analyst-example-token\nFIND median 90\n' >&3
    sed /^END/q <&3

The analyst gets:

    OK
    CLAIMS 10
    SNAPSHOT german 2026-q4 4
    SNAPSHOT french 2026-q4 2
    SNAPSHOT italian 2026-q4 3
    SNAPSHOT romansh 2026-q4 1
    MEDIAN 58250
    MIDDLE lower amount 52500 rank 5 below 2 1 1 0 through 2 1 1 1
    MIDDLE upper amount 64000 rank 6 below 2 1 1 1 through 2 1 2 1
    PERCENTILE 90 amount 990000 rank 9 below 3 2 2 1 through 4 2 2 1
    END

`below` has each region's number of claims for less than the amount, and `through` its number for that amount or less. So 3 + 2 + 2 + 1 = 8 claims are under 990000 centimes and 9 are at most that, which makes it the ninth.

To see how many claims fall under a deductible of 500 francs, carry on with:

    printf 'FIND under:50000\n' >&3
    sed /^END/q <&3

After the same CLAIMS and SNAPSHOT lines come the total, and each snapshot's number of claims strictly below that amount:

    UNDER 50000 claims 4 below 2 1 1 0
    END

The sample region takes a portfolio as its last argument. To add two, and find the median of both together, carry on with:

    region german "100 900" motor & region french 300 motor &
    region italian 700 motor & region romansh "" motor &
    region german 20 health & region french "40 300" health &
    region italian "" health & region romansh 60 health &

    printf 'FIND median IN motor health@2026-q4\n' >&3
    sed /^END/q <&3
    kill $server

Now there's a count for each of eight snapshots, in the order of their lines:

    CLAIMS 8
    SNAPSHOT german 2026-q4 2 IN motor
    SNAPSHOT french 2026-q4 1 IN motor
    SNAPSHOT italian 2026-q4 1 IN motor
    SNAPSHOT romansh 2026-q4 0 IN motor
    SNAPSHOT german 2026-q4 1 IN health
    SNAPSHOT french 2026-q4 2 IN health
    SNAPSHOT italian 2026-q4 0 IN health
    SNAPSHOT romansh 2026-q4 1 IN health
    MEDIAN 200
    MIDDLE lower amount 100 rank 4 below 0 0 0 0 1 1 0 1 through 1 0 0 0 1 1 0 1
    MIDDLE upper amount 300 rank 5 below 1 0 0 0 1 1 0 1 through 1 1 0 0 1 2 0 1
    END

For real use, make each token from 16 random bytes, written in hex, since one with a space in it can't sign in. The protocol isn't encrypted, so run it over a private network or a tunnel.

The counts that are remembered can grow to about 400 MB in each portfolio, so allow the server 600 MB for each one that you use, as in `STET_MEMORY=1800M` for three. With 100 portfolios in every region, that comes to 60 GB. Few uses get near it, since a count takes under 20 bytes, and a percentile needs at most 56 from each snapshot. But all portfolios share the memory, so once it's full, an ANSWER in any of them gets `ERR busy`.

A thousand percentiles of ten portfolios, with a trillion claims in each snapshot, take about 13 seconds, and a thousand `under:` targets less than one. Whatever was asked for before, the percentiles take at most three times as long as on a fresh server, and about twice at the worst that was measured. With every limit reached at once, where 1,000 analysts each combine a different ten of 100 such portfolios, it takes about a minute, so some or all get `ERR missing` and have to ask again.

## The protocol
A request is one line of words, and gets one reply. A snapshot has up to 10^12 claims, and its name is 1 to 64 ASCII characters without spaces.

A digest is a word that stands for a snapshot's claims, and is spelled like a name. A current or remembered name is refused with another digest, and having none differs from having any. The sample region sends the SHA-256 of its sorted claims. **A region that never sends a digest isn't protected:** if it changes an amount but keeps the name and size, its old and new counts can be mixed into a wrong result, with no warning.

A portfolio's name is 1 to 32 characters from `a-z`, `0-9` and `-`, and a request without `IN` is about `main`. A region has one current snapshot in each portfolio that it uses, and the same name in two portfolios means two unrelated snapshots. A connection speaks only for the snapshot that it last fixed, so a region opens one for each portfolio.

A claim is a whole number of centimes, strictly between -10^15 and 10^15. One that's beyond that range still counts in the ranks, but a FIND whose target falls on it gets `ERR range`. A question may be about any amount in the range, or about 10^15 itself.

A negative amount has a leading `-`, as in `MEDIAN -0.5`, and zero is always `0`. A region is only asked about a negative amount once its snapshot has counted a claim below 0, so one with no such claims need only read digits. So for `under:` with a negative amount, the regions are first asked about 0.

The amount in `under:amount` is in a claim's range, and is written as a result would write it, so `+5`, `007`, `5e1` and `-0` get `ERR bad`. Its line is `UNDER amount claims total below count…`, with a count for each SNAPSHOT line. It counts claims beyond the range like any others, and never causes `ERR range`. Each amount that a snapshot is asked about uses one of its 500,000 counts, and a question never has more amounts than there's room for.

Up to 1,000 targets may be waiting in all. When a FIND that has all its snapshots would make more, FINDs that lack a snapshot make room: oldest first, and no more than needed, they end at once with their `ERR missing`. If ending them all wouldn't make room, none ends, and it gets `ERR busy`. Otherwise an abandoned FIND can keep its share for its 60 seconds, since a hang-up can look like an analyst who has only finished sending.

| Who | Request | Reply |
|-|-|-|
| anyone, first | `HELLO role token`, where the role is `german`, `french`, `italian`, `romansh` or `analyst` | `OK` |
| region | `SNAPSHOT name number-of-claims`, then optionally `IN portfolio`, and then optionally `DIGEST word` | `OK`. The name stands for one fixed set of claims, so use a new one when they change |
| region | `NEXT` | `BELOW name amount…`, or `IDLE` after 30 seconds with no question |
| region | `ANSWER name count…`, with the number of claims strictly below each amount in the latest `BELOW` | `OK` |
| analyst | `FIND target…`, with up to 200 targets. Each is `median`, a percentile from 0 to 100 with up to two decimals, or `under:amount` | the lines of the first two results above, with the targets in the order asked, up to `END` |
| analyst | `FIND target… IN portfolio…`, with 1 to 10 different portfolios. `portfolio@name` insists on that snapshot name, and a region whose current snapshot there has another counts as having none | the lines of the last result above, with the portfolios in the order asked. No region is asked anything for it until it has all four in each |
| analyst | `PORTFOLIOS` | `SNAPSHOT region name size IN portfolio` for every current snapshot, by portfolio in ASCII order and then by region, and then `END` |

| Refusal | Meaning |
|-|-|
| `ERR contradiction` | The counts, or the snapshot's size or digest, can't be true together with what that snapshot said before. None of the line's counts is kept, and a question stays open |
| `ERR stale` | That isn't the region's current snapshot in its portfolio, or this connection hasn't fixed it |
| `ERR unasked` | No question is open on this connection |
| `ERR missing region…` | After 60 seconds, these regions still have no snapshot or owe a count. It comes sooner to a FIND that makes room. After a FIND with `IN`, this and `ERR range` list `portfolio/region`, in a result's order. The same FIND carries on from where it got to |
| `ERR range region…` | A target fell on a claim beyond the range, so the FIND gives no result. For a median, either middle claim is enough. This comes once all the targets are narrowed down, and names each region that holds a claim beyond an end where a target fell |
| `ERR empty` | All of the FIND's snapshots are empty |
| `ERR full region…` | To a FIND: these snapshots have given their 500,000 counts and owe it another, so their regions have to fix them again under a new name. They're listed as for `ERR missing`. It comes at once, even to a FIND that was waiting, and before `ERR busy` |
| `ERR full` | To a SNAPSHOT: the region already uses 100 other portfolios. To an ANSWER: another connection of that snapshot has used the room that the question had |
| `ERR busy` | Analysts would be waiting for over 1,000 targets in all, each counted once however many portfolios it covers, or the server is short of memory or connections. Try again later. Memory that counts have filled is only freed as old snapshots are forgotten, or by a restart |
| `ERR bad` | An argument is missing, malformed or out of range |
| `ERR denied` | The role doesn't have that command. After a bad HELLO, the connection is closed |
| `ERR unknown`, `ERR too_long` | It isn't a command, or it's over 32 KB (1 KB for HELLO). The connection is closed |

## What's proved
These hold for all inputs, as long as memory and time don't run out. Most of the reading of requests and the writing of replies is only tested, as the next section says. `stet prove --list-claims` lists the claims behind them.

A region is truthful if its sizes and counts are right, and it never gives the same name and digest for two sets of claims in a portfolio. So one that sends no digest has to use a new name whenever its claims change. The server can't check that.

**Results, if the regions are truthful** (src/truthful_run.stet, and the claims that it builds on)
- Each percentile, the median and its two middle claims are what sorting all the claims of just the portfolios asked for would give, in whatever order snapshots and answers arrived.
- Every count in a result, including each `under:` count and their total, is the true one for the snapshots that it names.
- Once a FIND has all the counts that it needs, it gets `ERR range` exactly when one of its percentiles or middle claims is beyond the range, and never for an `under:` target. That names, in order, just the regions and portfolios with a claim beyond an end where a target fell.
- A SNAPSHOT that's accepted only ever has the counts of the claims that its region holds, even if it has used that name for others.
- No answer is called a contradiction, and a SNAPSHOT only is if its name is remembered with another digest.

**Results, truthful or not** (src/survey.stet and src/protocol.stet)
- The counts in a result are ones that the regions gave, or that follow from those and from their snapshots' sizes. Those for a percentile or a middle claim leave no other amount for that rank.
- A result uses exactly one snapshot from every region in every portfolio asked for, in that order. It's the current one, and has the name that was insisted on, if any.
- The number on the MEDIAN line is exactly the mean of the two middle claims, with its sign, and is never `-0`.

**Snapshots and answers** (src/marks.stet, src/tally.stet and src/survey.stet)
- An answer that contradicts its snapshot's size or earlier counts is refused and changes nothing. Any other well-formed answer to the current snapshot's open question is accepted if all of its counts fit, unless it gets `ERR busy`. An answer's counts are only called a contradiction if they are one.
- A region's last ten replaced snapshots in each portfolio are remembered. Fixing one of those names again, or the current one, brings back that snapshot's own counts, and is a contradiction exactly when the size or the digest differs. An older name starts a new snapshot.
- An answer is only ever added to the snapshot that its connection fixed, and never to a new one that has taken a forgotten name.
- A snapshot or an answer changes no snapshot or count in another portfolio, or of another region.
- A SNAPSHOT gets `ERR full` exactly when its region already uses 100 other portfolios.

**Questions** (src/survey.stet, src/inquiry.stet and src/board.stet)
- A FIND never waits with nothing for a region to do, whatever other FINDs are waiting for. A snapshot that it waits for is either lacking or has a question, and `ERR missing` names exactly those, in order. It can still run out of time, as when the answers get `ERR busy`.
- A FIND doesn't wait once a snapshot that has given 500,000 counts owes it another. `ERR full` names exactly those snapshots, in order.
- `ERR empty` means that all of the FIND's snapshots are empty.
- A snapshot is asked for just the counts that the waiting FINDs which include it need next, or for as many of those as it has room for, and never for one that its earlier answers settle. No question would take it past 500,000 counts. A FIND that lacks a snapshot causes no question.
- An `under:` target only ever needs the counts below its own amount, and below 0 if that's negative.
- A snapshot is only asked about a negative amount if it has itself counted a claim below 0.
- The progress that the server keeps for a FIND is always what searching afresh would give. No search is repeated just to fetch a region's questions, or to see whether a FIND still has to wait.
- Choosing the questions and working out a result always finish, with no panic.

**Connections** (src/talk.stet, src/protocol.stet and src/callers.stet)
- A connection fixes snapshots, is asked and answers only as the region whose token it gave. Only one that gave an analyst's token can start a search, get a result or list the portfolios.
- Only a whole line is taken as a request, and after HELLO one command is never read as another. A SNAPSHOT's name, size, portfolio and digest are those on its line.
- An ANSWER's counts are the numbers on its line, and each is recorded for the amount in the same place in the connection's latest question.
- A FIND's result, `ERR range`, `ERR full` or `ERR missing` is the one for its own targets and portfolios.
- Once it has been read, a FIND only gets `ERR busy` if its result isn't known yet, no full snapshot owes it a count, and it would make over 1,000 waiting targets. Those can include the targets of an analyst who has hung up. If it has all its snapshots, only FINDs that have all of theirs count against it.
- A FIND is only ended to make room if it lacks a snapshot, and if another is accepted that wouldn't have fitted. The oldest go first, and each is told just the snapshots that it lacked.

The proofs trust Stet's libraries to read a line, to check a token and to run one change to the state at a time.

## What's only tested
- That a search chooses its amounts well, so that it takes few rounds and doesn't draw out a region's whole list, and that a FIND stays fast beside others that are stuck.
- That earlier FINDs don't slow later ones much, even when they've nearly filled every snapshot (test/history.py, and slow/ten_portfolios.py at the largest size).
- That the proved steps are joined up: all connections use the same state, each change to it is kept, and a waiting caller is woken. A FIND's targets count as waiting for as long as it waits, and no longer.
- That no more FINDs are ended than are needed to make room.
- Reading a HELLO and a FIND's targets, portfolios and names, accepting every well-formed line, and writing the replies, apart from the MEDIAN number. That includes writing a question's amounts in order, and all of the reply to PORTFOLIOS. Whole replies are compared with a plain sort's, and UNDER lines with a plain count's.
- That no reply shows a digest, and that the sample region's depends on its claims but not on their order.
- Reading the tokens from the settings, the timeouts, callers that act at the same time, and the limits that aren't given above, such as the memory at which an ANSWER gets `ERR busy`.
- The built server, against Python's sort of a million claims and of a set with negative claims and some beyond the range, and with 1,000 percentiles at once of four trillion. It combines two portfolios of the sample regions, and ten with forty trillion claims, where it also counts under 1,000 amounts at once. It's also run until four snapshots are full, short of memory, short of connections, and beside 200 that only wait (test/run.py).

The ranges of amounts, counts and names are checked at run time, as each line is read.

Nothing can catch a region whose lies agree with each other.

## What counts give away
With `under:`, an analyst can learn the exact amount of any single claim in the range, with its region and portfolio, however many claims there are:
- The counts for `under:75025` and `under:75026` differ by the number of claims for exactly 75025 centimes. So one FIND shows whether there's a claim for an amount that the analyst knows of, and who holds it.
- Halving the range finds the claim at any rank of any snapshot in about 50 FINDs, or a few with 200 targets each. Percentiles only give every amount in a small set.
- The same counts from a region's earlier and later snapshots show the amounts that were added or removed.

Counts are exact, small ones aren't withheld, and analysts have no quotas. So only give an analyst's token to someone who may see single claims' amounts. Nothing else about a claim, such as whose it is, reaches the server. A digest does, but it's never passed on or logged.

A region sees the amount of each `under:` that it's asked about. It can also tell, from its questions, near which amount a search ends.
