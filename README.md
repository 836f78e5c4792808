# Median Across Four Regions

A Swiss insurer wants to know its median claim, but each of its four language regions keeps its own records. This TCP server finds the exact median, and any percentile, while the lists of claims stay in the regions.

Each region calls in and fixes a *snapshot*, which is a set of its claims that won't change. When an *analyst* asks for the median, the server asks the regions one kind of question, round after round: how many of your claims are below this amount? Each round narrows the search, and a claim of a few thousand francs takes about 25. The analyst gets the amount, and the counts that prove it.

An analyst can also ask how many claims are under an amount, and can search several *portfolios*, such as motor and health, together.

## Find a median
Run this in bash, from the project's folder. It starts the server and four sample regions, which need Python, and then asks for the median and the 90th percentile. Amounts are in centimes.

    stet build
    export REGION_TOKENS=german:german-example-token,french:french-example-token,italian:italian-example-token,romansh:romansh-example-token
    export ANALYST_TOKENS=ann:analyst-example-token
    tmp/main --listen 127.0.0.1:7400 & server=$!
    sleep 1

    region() { echo "$2" | TOKEN=$1-example-token demo/region.py 127.0.0.1:7400 "$1" 2026-q4; }
    region german "12000 250000 48050 990000" &
    region french "31000 75025" &
    region italian "18000 1500000 64000" &
    region romansh "52500" &

    exec 3<> /dev/tcp/127.0.0.1/7400
    printf 'HELLO analyst analyst-example-token\nFIND median 90\n' >&3
    sed /^END/q <&3
    kill $server

The analyst gets:

    OK
    CLAIMS 10
    SNAPSHOT german 2026-q4 4
    SNAPSHOT french 2026-q4 2
    SNAPSHOT italian 2026-q4 3
    SNAPSHOT romansh 2026-q4 1
    MEDIAN 58250
    MIDDLE lower amount 52500 rank 5 below 2 1 1 0 through 2 1 1 1
    MIDDLE upper amount 64000 rank 6 below 2 1 1 1 through 2 1 2 1
    PERCENTILE 90 amount 990000 rank 9 below 3 2 2 1 through 4 2 2 1
    END

The median is 582.50 francs, halfway between the fifth and the sixth of the ten claims. You can check each amount from its counts. `below` has each region's number of claims for less than the amount, and `through` its number for that amount or less. So 3 + 2 + 2 + 1 = 8 claims are under 990000 centimes and 9 are at most that, which makes it the ninth.

## Before you use it on real claims
- **The protocol isn't encrypted,** so run it over a private network or a tunnel. Make each token from 16 random bytes, written in hex, since one with a space in it can't sign in.
- **An analyst can learn the exact amount of any single claim,** with its region and portfolio. Only give an analyst's token to someone who may see those. [What counts give away](#what-counts-give-away) explains how.
- **A region that never sends a digest isn't protected.** A digest is a word that stands for a snapshot's claims, and the sample region sends the SHA-256 of its sorted claims. If a region without one changes an amount, but keeps the snapshot's name and size, its old and new counts can be mixed into a wrong result, with no warning.
- **Nothing can catch a region whose wrong counts agree with each other,** such as one that counts "up to" in place of "below".

## What's proved
The compiler proves the following for all inputs, as long as memory and time don't run out. `stet prove --list-claims` lists the exact statements. The proofs trust Stet's libraries to read a line, to check a token and to run one change to the state at a time.

**If the regions are truthful, a result is what sorting all the claims would give.** A region is truthful if its sizes and counts are right, and it never gives the same name and digest for two sets of claims in a portfolio. Every amount, count and total is then right for just the portfolios asked for, in whatever order snapshots and answers arrived. Once a FIND has its counts, it gets `ERR range` exactly when a percentile or a middle claim is beyond the range, and that names just the regions with a claim beyond that end. A truthful answer is never called a contradiction, and a truthful snapshot only is if its name is remembered with another digest. This is the main proof, and it's in src/truthful_run.stet.

**Truthful or not, a result never leaves out a region or mixes its snapshots.** It uses exactly the current snapshot of every region in every portfolio asked for, with the name that the analyst insisted on, if any. Its counts are ones that those snapshots gave, or that follow from those and their sizes. The counts for a percentile or a middle claim leave no other amount for its rank. The number on the MEDIAN line is exactly the mean of the two middle claims.

**A region is held to what it has said.** An answer that contradicts its snapshot's size or earlier counts is refused and changes nothing. Any other well-formed answer to the current snapshot's open question is accepted, unless it would pass the limit on counts or gets `ERR busy`. It only ever goes to the snapshot that its connection fixed, and nothing that a region says changes another region's snapshots, or its own in another portfolio. A region that goes back to its current snapshot or one of the ten before gets that snapshot's own counts back, unless the size or the digest differs, which is refused. The only other well-formed snapshot that's refused is one in a region's 101st portfolio.

**A region is asked just what's needed.** A snapshot is asked for the counts that the waiting FINDs which include it need next, as far as its 500,000 counts allow, and never for one that its earlier answers settle. A FIND that lacks a snapshot causes no question, and counting under an amount only needs the counts there, and at 0 if it's negative. No snapshot is asked about a negative amount until it has counted a claim below 0. The progress that the server keeps is always what searching afresh would give. Choosing the questions and working out a result always finish, with no panic.

**An analyst never waits with nothing for a region to do.** Each region that a FIND waits for either lacks a snapshot or has a question, and `ERR missing` names exactly those. A FIND stops waiting once a full snapshot owes it a count, and `ERR full` names exactly those snapshots. `ERR empty` means that all of its snapshots are empty.

**A FIND that lacks a snapshot can't lock out one that has its own.** A FIND that has been read only gets `ERR busy` if it has to wait and would make over 1,000 waiting targets. If it has all its snapshots, only FINDs that have all of theirs count against it. A FIND is only ended to make room if it lacks a snapshot, and another is accepted that wouldn't have fitted. The oldest go first, and each is told just what it lacked.

**A caller can only do what its token allows.** A connection fixes snapshots, is asked and answers only as the region whose token it gave, and only an analyst can search or list the portfolios. Only a whole line is taken as a request, and after HELLO one command is never read as another. The server records just what a SNAPSHOT's or an ANSWER's line says, with each count for the amount in the same place in the latest question. A FIND's reply is the one for its own targets and portfolios.

## What's only tested
- **Reading and writing the other lines.** That covers reading a HELLO and a FIND, accepting every well-formed line, and writing all the replies apart from the MEDIAN number. The tests compare whole results with a plain sort's and a plain count's. The ranges of amounts, counts and names are checked as each line is read.
- **How the proved steps are joined up.** The tests check that all connections share one state, even when they act at the same time, that each change is kept, and that a waiting caller is woken. They check that a FIND's targets count as waiting for just as long as it waits, and that no more FINDs are ended than are needed to make room.
- **Speed.** The tests check that a search takes few rounds, and doesn't draw out a region's whole list. They time FINDs beside others that are stuck, and after others that have nearly filled every snapshot.
- **Digests.** The tests check that no reply shows one, and that the sample region's depends on its claims but not on their order.
- **Settings, timeouts and the remaining limits,** such as the memory at which an ANSWER gets `ERR busy`.

`stet test` runs the server on a simulated network. With `--scripts`, it also runs the built server against Python's sort of a million claims, with forty trillion claims, and short of memory and of connections. slow/ten_portfolios.py times the largest searches, and is run by hand.

## The protocol
A request is one line of words, and gets one reply.

| Who | Request | Reply |
|-|-|-|
| anyone, first | `HELLO role token`, where the role is `german`, `french`, `italian`, `romansh` or `analyst` | `OK` |
| region | `SNAPSHOT name number-of-claims`, then optionally `IN portfolio`, and then optionally `DIGEST word` | `OK` |
| region | `NEXT` | `BELOW name amount…`, or `IDLE` after 30 seconds with no question |
| region | `ANSWER name count…`, with the number of claims strictly below each amount in the latest `BELOW` | `OK` |
| analyst | `FIND target…`, with 1 to 200 targets, and then optionally `IN portfolio…`, with 1 to 10 different portfolios | `CLAIMS total`, a `SNAPSHOT region name size` line for each snapshot, each target's lines in the order asked, and `END` |
| analyst | `PORTFOLIOS` | `SNAPSHOT region name size IN portfolio` for every current snapshot, by portfolio in ASCII order and then by region, and `END` |

### Targets
There are three kinds of target. In their lines, each list has a count for each SNAPSHOT line, in the same order.
- `median` gives the mean of the two middle claims, which may end in half a centime, and then a line for each of them.
- A number from 0 to 100, with up to two decimals, gives that percentile. Percentile p of n claims is the claim at rank ⌈p × n / 100⌉, and at least rank 1, so percentile 50 is the lower middle claim.
- `under:amount` gives the number of claims strictly below that amount. In the example, `FIND under:50000` would give `UNDER 50000 claims 4 below 2 1 1 0`, so four claims fall under a deductible of 500 francs.

### Refusals
| Refusal | Meaning |
|-|-|
| `ERR contradiction` | The counts, or the snapshot's size or digest, can't be true together with what that snapshot said before. None of the line's counts is kept, and after an ANSWER the question stays open. |
| `ERR stale` | That isn't the region's current snapshot in its portfolio, or this connection hasn't fixed it. |
| `ERR unasked` | No question is open on this connection. |
| `ERR full` | After a SNAPSHOT, the region already uses 100 other portfolios. After an ANSWER, another connection has used up the counts that the snapshot had left. |
| `ERR empty` | All of the FIND's snapshots are empty. |
| `ERR range region…` | A target fell on a claim beyond the range, so the FIND gives no result. For a median, either middle claim is enough. This comes once all the targets are narrowed down, and names each region that holds a claim beyond an end where a target fell. |
| `ERR full region…` | These snapshots have given their 500,000 counts and owe the FIND another, so their regions have to fix them again under a new name. This comes at once, even to a FIND that was waiting, and before `ERR busy`. |
| `ERR missing region…` | After 60 seconds, these regions still have no snapshot or owe a count. This comes sooner to a FIND that makes room. If it's sent again, the FIND carries on from where it got to. |
| `ERR busy` | Over 1,000 targets would be waiting, or the server is short of memory or connections. Try again later. |
| `ERR bad` | An argument is missing, malformed or out of range. |
| `ERR denied` | The role doesn't have that command. After a bad HELLO, the connection is closed. |
| `ERR unknown`, `ERR too_long` | The line isn't a command, or it's over 32 KB (1 KB for HELLO). The connection is closed. |

### Snapshots
A snapshot has up to 10^12 claims. Its name stands for one fixed set of claims, so use a new one when they change. A name and a digest are each 1 to 64 ASCII characters without spaces.

A region has one current snapshot in each portfolio that it uses, and the server also remembers the ten before. A current or remembered name is refused with another size or digest, and having no digest differs from having any.

### Portfolios
A portfolio's name is 1 to 32 characters from `a-z`, `0-9` and `-`, and a request without `IN` is about `main`. The same name in two portfolios means two unrelated snapshots. A connection speaks only for the snapshot that it last fixed, so a region opens one for each portfolio. The sample region takes a portfolio as a last argument.

`FIND median IN motor health` finds the median of both portfolios' claims together. No region is asked anything for it until it has all four snapshots in each. They're listed by portfolio in the order asked, and then by region, in lines such as `SNAPSHOT german 2026-q4 2 IN motor`. A refusal lists them in that order too, in the form `motor/german`.

A FIND combines whichever snapshots are current, even if their names differ. To insist on a name, write `health@2026-q4`. A region whose current snapshot there has another name then counts as having none.

### Amounts
A claim is a whole number of centimes, strictly between -10^15 and 10^15. One that's beyond that range still counts in the ranks, but a FIND whose percentile or middle claim falls on it gets `ERR range`. An `under:` target counts it like any other. A question may be about any amount in the range, or about 10^15 itself.

A negative amount has a leading `-`, as in `MEDIAN -0.5`, and zero is always `0`. The amount in `under:amount` has to be in the range and written in that way, so `+5`, `007`, `5e1` and `-0` get `ERR bad`. A region is only asked about a negative amount once its snapshot has counted a claim below 0, so one with no such claims need only read digits.

## Limits
**Rounds.** All the waiting targets share their rounds, and a count that's known isn't asked for again. No percentile takes more than 56 rounds. An `under:` target takes one, or up to two if it's negative, since the regions are then first asked about 0.

**Counts.** Each amount that a snapshot answers for uses one of its 500,000 counts, and a question never has more amounts than it has left.

**Waiting targets.** Up to 1,000 targets may be waiting in all, and each counts once however many portfolios it covers. When a FIND that has all its snapshots would make more, FINDs that lack a snapshot make room. They end at once with `ERR missing`, oldest first, and no more of them than needed. If ending them all wouldn't make room, none ends, and the new FIND gets `ERR busy`. Otherwise an abandoned FIND can keep its share for its 60 seconds, since a hang-up can look like an analyst who has only finished sending.

**Time.** A FIND waits for up to 60 seconds, which includes the time that the server spends on other FINDs. So when many analysts search large portfolios at once, some or all can get `ERR missing`, however quickly the regions answer, and have to ask again. That can begin well before 1,000 targets are waiting. Earlier FINDs also slow later ones, and the tests hold that to three times as long as on a fresh server.

**Memory.** Allow the server 600 MB for each portfolio that you use, as in `STET_MEMORY=1800M` for three, since one portfolio's counts can grow to about 400 MB. Few uses get near that, as a count takes under 20 bytes. All portfolios share the memory, so once it's full, an ANSWER in any of them gets `ERR busy`. It's only freed as old snapshots are forgotten, or by a restart.

## What counts give away
With `under:`, an analyst can learn the amount of any claim in the range, however many claims there are:
- The counts for `under:75025` and `under:75026` differ by the number of claims for exactly 75025 centimes. So one FIND shows whether there's a claim for an amount that the analyst knows of, and who holds it.
- Halving the range finds the claim at any rank of any snapshot in about 50 FINDs, or a few with 200 targets each. Percentiles only give every amount in a small set.
- The same counts from a region's earlier and later snapshots show the amounts that were added or removed.

Counts are exact, small ones aren't withheld, and analysts have no quotas. Nothing else about a claim, such as whose it is, reaches the server. A digest does, but it's never passed on or logged.

A region sees the amount of each `under:` that it's asked about. It can also tell, from its questions, near which amount a search ends.
