# Median Across Four Regions

A TCP server that finds the exact median, and any percentiles, of the claims that an insurer's four language regions hold. The claim lists stay in the regions. Each region calls in, fixes a snapshot, and answers rounds of questions of one kind: how many of your claims are below these amounts? An analyst gets the amounts, and the counts that prove them. An analyst can also start from an amount, and ask how many claims are under it.

Claims are kept by portfolio, such as motor or health, and one search can cover up to ten portfolios together.

All the percentiles that are wanted share their rounds, and a count that's known isn't asked for again. A claim of a few thousand francs takes about 25 rounds, and none takes more than 56. Counting the claims under an amount takes one round, or up to two if it's negative.

## Try it
In bash, with Python for the sample regions:

    stet build
    export REGION_TOKENS=german:german-example-token,french:french-example-token,italian:italian-example-token,romansh:romansh-example-token
    export ANALYST_TOKENS=ann:analyst-example-token
    tmp/main --listen 127.0.0.1:7400 & server=$!
    sleep 1

    region() { echo "$2" | TOKEN=$1-example-token demo/region.py 127.0.0.1:7400 "$1" 2026-q4 $3; }
    region german "12000 250000 48050 990000" &
    region french "31000 75025" &
    region italian "18000 1500000 64000" &
    region romansh "52500" &

    exec 3<> /dev/tcp/127.0.0.1/7400
    printf 'HELLO analyst analyst-example-token\nFIND median 90\n' >&3
    sed /^END/q <&3

The analyst gets:

    OK
    CLAIMS 10
    SNAPSHOT german 2026-q4 4
    SNAPSHOT french 2026-q4 2
    SNAPSHOT italian 2026-q4 3
    SNAPSHOT romansh 2026-q4 1
    MEDIAN 58250
    MIDDLE lower amount 52500 rank 5 below 2 1 1 0 through 2 1 1 1
    MIDDLE upper amount 64000 rank 6 below 2 1 1 1 through 2 1 2 1
    PERCENTILE 90 amount 990000 rank 9 below 3 2 2 1 through 4 2 2 1
    END

`below` has each region's number of claims for less than the amount, and `through` its number for that amount or less. So 3 + 2 + 2 + 1 = 8 claims are under 990000 centimes and 9 are at most that, which makes it the ninth.

To see how many claims fall under a deductible of 500 francs, carry on with:

    printf 'FIND under:50000\n' >&3
    sed /^END/q <&3

After the same CLAIMS and SNAPSHOT lines come the total, and each snapshot's number of claims strictly below that amount:

    UNDER 50000 claims 4 below 2 1 1 0
    END

The sample region takes a portfolio as its last argument. To add two, and find the median of both together, carry on with:

    region german "100 900" motor & region french 300 motor &
    region italian 700 motor & region romansh "" motor &
    region german 20 health & region french "40 300" health &
    region italian "" health & region romansh 60 health &

    printf 'FIND median IN motor health@2026-q4\n' >&3
    sed /^END/q <&3
    kill $server

Now there's a count for each of eight snapshots, in the order of their lines:

    CLAIMS 8
    SNAPSHOT german 2026-q4 2 IN motor
    SNAPSHOT french 2026-q4 1 IN motor
    SNAPSHOT italian 2026-q4 1 IN motor
    SNAPSHOT romansh 2026-q4 0 IN motor
    SNAPSHOT german 2026-q4 1 IN health
    SNAPSHOT french 2026-q4 2 IN health
    SNAPSHOT italian 2026-q4 0 IN health
    SNAPSHOT romansh 2026-q4 1 IN health
    MEDIAN 200
    MIDDLE lower amount 100 rank 4 below 0 0 0 0 1 1 0 1 through 1 0 0 0 1 1 0 1
    MIDDLE upper amount 300 rank 5 below 1 0 0 0 1 1 0 1 through 1 1 0 0 1 2 0 1
    END

For real use, make each token from 16 random bytes, written in hex, since one with a space in it can't sign in. The protocol isn't encrypted, so run it over a private network or a tunnel.

The counts that are remembered can grow to about 400 MB in each portfolio, so allow the server 600 MB for each one that you use, as in `STET_MEMORY=1800M` for three. With 100 portfolios in every region, that comes to 60 GB. Few uses get near it, since a count takes under 20 bytes, and a percentile needs at most 56 from each snapshot. But all portfolios share the memory, so once it's full, an ANSWER in any of them gets `ERR busy`.

A thousand percentiles of ten portfolios, with a trillion claims in each snapshot, take about 13 seconds, and a thousand `under:` targets less than one. With every limit reached at once, where 1,000 analysts each combine a different ten of 100 such portfolios, it takes about a minute, so some get `ERR missing` and have to ask again.

## The protocol
A request is one line of words, and gets one reply. A snapshot has up to 10^12 claims, and its name is 1 to 64 ASCII characters without spaces.

A portfolio's name is 1 to 32 characters from `a-z`, `0-9` and `-`, and a request without `IN` is about `main`. A region has one current snapshot in each portfolio that it uses, and the same name in two portfolios means two unrelated snapshots. A connection speaks only for the snapshot that it last fixed, so a region opens one for each portfolio.

A claim is a whole number of centimes, strictly between -10^15 and 10^15. One that's beyond that range still counts in the ranks, but a FIND whose target falls on it gets `ERR range`. A question may be about any amount in the range, or about 10^15 itself.

A negative amount has a leading `-`, as in `MEDIAN -0.5`, and zero is always `0`. A region is only asked about a negative amount once its snapshot has counted a claim below 0, so one with no such claims need only read digits. So for `under:` with a negative amount, the regions are first asked about 0.

The amount in `under:amount` is in a claim's range, and is written as a result would write it, so `+5`, `007`, `5e1` and `-0` get `ERR bad`. Its line is `UNDER amount claims total below count…`, with a count for each SNAPSHOT line. It counts claims beyond the range like any others, and never causes `ERR range`. Each amount that a snapshot is asked about uses one of its 500,000 counts.

| Who | Request | Reply |
|-|-|-|
| anyone, first | `HELLO role token`, where the role is `german`, `french`, `italian`, `romansh` or `analyst` | `OK` |
| region | `SNAPSHOT name number-of-claims`, and optionally `IN portfolio` | `OK`. The name stands for one fixed set of claims, so use a new one when they change |
| region | `NEXT` | `BELOW name amount…`, or `IDLE` after 30 seconds with no question |
| region | `ANSWER name count…`, with the number of claims strictly below each amount in the latest `BELOW` | `OK` |
| analyst | `FIND target…`, with up to 200 targets. Each is `median`, a percentile from 0 to 100 with up to two decimals, or `under:amount` | the lines of the first two results above, with the targets in the order asked, up to `END` |
| analyst | `FIND target… IN portfolio…`, with 1 to 10 different portfolios. `portfolio@name` insists on that snapshot name, and a region whose current snapshot there has another counts as having none | the lines of the last result above, with the portfolios in the order asked. No region is asked anything for it until it has all four in each |
| analyst | `PORTFOLIOS` | `SNAPSHOT region name size IN portfolio` for every current snapshot, by portfolio in ASCII order and then by region, and then `END` |

| Refusal | Meaning |
|-|-|
| `ERR contradiction` | The counts, or the snapshot's size, can't be true together with what that snapshot said before. None of the line's counts is kept, and a question stays open |
| `ERR stale` | That isn't the region's current snapshot in its portfolio, or this connection hasn't fixed it |
| `ERR unasked` | No question is open on this connection |
| `ERR missing region…` | After 60 seconds, these regions still have no snapshot or owe a count. After a FIND with `IN`, this and `ERR range` list `portfolio/region`, in a result's order. The same FIND carries on from where it got to |
| `ERR range region…` | A target fell on a claim beyond the range, so the FIND gives no result. For a median, either middle claim is enough. This comes once all the targets are narrowed down, and names each region that holds a claim beyond an end where a target fell |
| `ERR empty` | All of the FIND's snapshots are empty |
| `ERR full` | To an ANSWER: the snapshot has given 500,000 counts, so fix it again under a new name. To a SNAPSHOT: the region already uses 100 other portfolios |
| `ERR busy` | Analysts would be waiting for over 1,000 targets in all, each counted once however many portfolios it covers, or the server is short of memory or connections. Try again later. Memory that counts have filled is only freed as old snapshots are forgotten, or by a restart |
| `ERR bad` | An argument is missing, malformed or out of range |
| `ERR denied` | The role doesn't have that command. After a bad HELLO, the connection is closed |
| `ERR unknown`, `ERR too_long` | It isn't a command, or it's over 32 KB (1 KB for HELLO). The connection is closed |

## What's proved
These hold for all inputs. A region is truthful if its counts are right, whatever claims it holds. `stet prove --list-claims` lists the claims behind them.

**Results** (src/truthful_run.stet, and the claims that it builds on)
- After any run of truthful snapshots and answers, in any order, a result has what sorting together all the claims of just the portfolios that were asked for would give: each percentile, the median and its two middle claims. Its counts are the true ones for the snapshots that it names. No step of such a run is called a contradiction.
- After such a run, each count for an `under:` target, and their total, is what going through the claims of the snapshots that the result names would give. Writing them on the UNDER line is only tested.
- After such a run, a FIND whose targets are all narrowed down is refused for the range exactly when sorting puts one of its percentiles or middle claims beyond it, so never for an `under:` target. The regions and portfolios that are named, in order, are just those that hold a claim beyond an end where a target fell.
- Truthful or not, the counts in a result are ones that the regions gave, or that follow from those and from their snapshots' sizes alone. Those for a percentile or a middle claim leave no other amount for that rank.
- A result draws on exactly one snapshot from every region in every portfolio that was asked for, in that order. It's the current one, and has the name that was insisted on, if any.
- The number on the MEDIAN line reads back as exactly the mean of the two middle claims, with its sign, and is never `-0`.

**Snapshots and answers** (src/tally.stet and src/survey.stet)
- An answer that contradicts its snapshot's size or earlier counts is refused and changes nothing. The survey accepts any other answer for the current snapshot, while that has room. It calls an answer stale, or a contradiction, only if it is one.
- An answer is only ever added to the snapshot that its connection fixed, and never to a later one that reuses the name.
- A region's last ten replaced snapshots in each portfolio are remembered. When it goes back to one, it gets its own size and counts, and never another region's or another portfolio's.
- A snapshot or an answer changes no snapshot or count in another portfolio, or of another region.
- A snapshot is refused as full exactly when its region already uses 100 other portfolios.

**Questions** (src/survey.stet, src/inquiry.stet and src/board.stet)
- A search can't stall. Until an open FIND has its result or its `ERR range`, one of the snapshots that it needs is lacking or has a question for it, whatever other FINDs are waiting for. Those that are called missing are exactly those, in order. `ERR empty` means that all of its snapshots are empty.
- A snapshot is asked about each amount at which an open FIND that includes it has stopped, unless its earlier answers settle that count, and about no other. A FIND that lacks a snapshot causes no question. That a search chooses its amounts well, and so doesn't draw out a region's whole list, is only tested.
- An `under:` target only ever needs the counts below its own amount, and below 0 if that's negative.
- A snapshot is only asked about a negative amount if it has itself counted a claim below 0.
- The questions and searches that are kept between changes are never out of date. Fetching questions runs no search, and nor does checking whether a FIND still has to wait.
- Running a search, choosing the questions and working out a result always come to an end, with no panic.

**Connections** (src/talk.stet, src/protocol.stet and src/callers.stet)
- A connection fixes snapshots, is asked and answers only as the region whose token it gave. Only one that gave an analyst's token can start a search, get a result or list the portfolios.
- Only a whole line is taken as a request, and after HELLO one command is never read as another. A SNAPSHOT's name, size and portfolio are those on its line.
- An ANSWER's counts are the numbers on its line, and each is recorded for the amount in the same place in the connection's latest question. A well-formed answer to that question is only refused by the survey, or as `ERR busy`.
- A FIND's result, its `ERR range` or its list of missing regions is the one for the targets and portfolios that were read from its line. Once it has been read, a FIND only gets `ERR busy` if its result isn't known yet, and analysts would be waiting for over 1,000 targets.

The proofs stop at Stet's libraries, which are trusted to read a line, to check a token and to run one change to the state at a time. The proofs about results and questions are about the survey's methods, one call at a time. Those about connections say which of those methods are called, and with what. That each call is made on the one shared survey, and its change kept, is only tested.

## What's only tested
- How many rounds a search takes, and that the whole server gets through them: a waiting caller is woken, and a FIND stays open for as long as it waits. So is the speed of a FIND beside others that are stuck.
- Reading a HELLO and a FIND's targets, portfolios and names, accepting every well-formed line, and writing the replies, apart from the MEDIAN number. That includes writing a question's amounts in order, and all of the reply to PORTFOLIOS. Whole replies are compared with a plain sort's, and UNDER lines with a plain count's.
- Reading the tokens from the settings, the limits and timeouts, and callers that act at the same time.
- The built server, against Python's sort of a million claims and of a set with negative claims and some beyond the range, and with 1,000 percentiles at once of four trillion. It combines two portfolios of the sample regions, and ten with forty trillion claims, where it also counts under 1,000 amounts at once. It's also run short of memory, short of connections, and beside 200 that only wait (test/run.py).

The ranges of amounts, counts and names are checked at run time, as each line is read.

Nothing can catch a region whose lies agree with each other.

## What counts give away
With `under:`, an analyst can learn the exact amount of any single claim in the range, with its region and portfolio, however many claims there are:
- The counts for `under:75025` and `under:75026` differ by the number of claims for exactly 75025 centimes. So one FIND shows whether there's a claim for an amount that the analyst knows of, and who holds it.
- Halving the range finds the claim at any rank of any snapshot in about 50 FINDs, or a few with 200 targets each. Percentiles only give every amount in a small set.
- The same counts from a region's earlier and later snapshots show the amounts that were added or removed.

Counts are exact, small ones aren't withheld, and analysts have no quotas. So only give an analyst's token to someone who may see single claims' amounts. Nothing else about a claim, such as whose it is, reaches the server.

A region sees the amount of each `under:` that it's asked about. It can also tell, from its questions, near which amount a search ends.
