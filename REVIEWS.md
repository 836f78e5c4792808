# Reviews

## 2027-01-08, at 32130d4
**No bug found.**

### What I tried
All of it was on the built server, over sockets.
- 1,600 random FINDs against Python's sort and count, comparing whole replies. They mixed all three kinds of target in 1 to 10 portfolios, with ties, empty regions, negative claims and claims at and beyond both ends. No count was asked for twice, and no region without a negative claim was asked about a negative amount. All 10,001 percentiles of one set were right too.
- Twelve analysts for a minute, while 1,600 snapshots were replaced or brought back. Each of 170,000 results was right for the snapshots that it named.
- Odd spellings of percentiles, amounts, names and sizes; another role's token; 300 wrong tokens and 2,000 silent strangers; a line cut short; and 2,500 FINDs in one pipe.
- A silent region, a slow one, a late answer, a corrected contradiction, and a restart during a FIND.
- 1,000 analysts, each on ten of 100 portfolios with a trillion claims a snapshot. All had a result in 30 s. Beside 990 stuck FINDs, a percentile of ten everyday portfolios took under 0.5 s.
- One portfolio with every count that it can remember, which took 390 MB of the README's 600. With memory full, ANSWERs got `ERR busy` and known results were still given. Forgetting snapshots made room again.

### For the owner to decide
README.md or NOTES.md names each of these gaps, so I don't count them as bugs. Each could hurt a user, and the worst is first.

1. **A region that corrects its claims but keeps the snapshot's name gives a wrong result, with no warning.** German fixes `q4` with 100 900, the others are empty, and an analyst sends `FIND 0`. German reconnects and fixes `q4` with 400 700, counting truthfully both times. `FIND median` then gives `MEDIAN 400`, from middle claims of 100 and 700, though the two sets' medians are 500 and 550. `FIND under:200` still counts the claim of 100. The size is the same and no count conflicts, so nothing is refused. Restarting demo/region.py with a corrected amount does just this. Should a SNAPSHOT carry a fingerprint of its claims?
2. **An analyst can read out any single claim.** `FIND under:75025 under:75026` showed that French holds a claim for exactly 75025. Should analysts be able to?
3. **One analyst can use up a portfolio's counts for everyone.** 2,500 FINDs of 200 new amounts did it in 6 s. The regions then get `ERR full`, on which demo/region.py exits, and the analyst only sees `ERR missing` a minute later. An ANSWER is refused if it wouldn't fit whole, so this came at 499,801 counts. Full memory looks the same to an analyst, and affects all portfolios. Should there be quotas?
4. **A FIND keeps its share of the 1,000 targets after its analyst hangs up.** Five FINDs of 200 targets `IN motr`, a misspelling, were each abandoned at once. Another analyst's FIND that needed a count got `ERR busy` for the next 60 s.
5. **Without `@name`, a result combines whatever is current.** French's `q1` was counted with the others' `q4`. Only the SNAPSHOT lines show it.
6. **A region that counts "up to" in place of "below" isn't noticed.** With every claim at 100 and all four counting that way, the reply was `MEDIAN 99`.

## 2027-01-08, at 85aa0c7
**One bug found, which is about speed.** I saw no wrong amount or count.

### The bug
**After many higher percentiles, a FIND that should take seconds times out, and blames regions that answer at once.**

Input, on the built server with `STET_MEMORY=6600M`, of which it used 250 MB:
1. Forty connections fix `q4` with 10^12 claims, for the four regions in `p0` to `p9`. Snapshot i, from 0 to 39, has a claim at 1,000 n + i for each n below 10^12, as in `largest_combined` in test/run.py. Each answers truthfully and at once.
2. An analyst asks for percentiles 10.01, 10.02 … 100 `IN p0 … p9`, in 45 FINDs of 200, one after another. They all succeed, in 71 s together.
3. Five analysts at once ask for 0.01, 0.02 … 10 in the same portfolios, 200 each.

The right answer is five results within seconds. README.md says that a thousand percentiles of ten such portfolios "take about 13 seconds". It only warns of this timeout for 1,000 analysts across 100 portfolios. No limit is passed, and a snapshot ends with about 313,000 of its 500,000 counts.

All five got `ERR missing` after 62 to 64 s, naming between 17 and all 40 of the snapshots. Asked again at once, they had the right amounts at 80 s. The server was computing for all of those 80 s, so it wasn't waiting for the regions.

| Asked before | The thousand percentiles | Time |
|-|-|-|
| nothing | 0.01 to 10 | 8 s |
| 0.01 to 90 | 90.01 to 100 | 12 s |
| 10.01 to 100 | 0.01 to 10 | 80 s, with `ERR missing` |

- **It holds up other portfolios.** In a second run, with just the first four analysts of step 3, all four timed out again. Meanwhile `FIND median` in an unrelated portfolio of 40,000 claims took 25 s. It took 2 s beside the same FINDs on a fresh server, and a percentile there takes under 0.05 s alone.
- **It shows at everyday sizes, though I saw no timeout there.** I used ten portfolios of a million log-normal claims each, and first asked for `under:0`, `under:100` … `under:39999900`. Percentiles 0.01 to 8 then took 14 s, against 0.5 s on a fresh server, and the unrelated median took 13 s.

### What else I tried
All of it was on the built server, and none of it showed a bug.
- 100,000 random steps against a model, with four connections of one region and a waiting FIND. They mixed false counts, changed sizes, answers out of turn, and 14 names that were forgotten and brought back. Every question, refusal and UNDER line matched.
- Percentiles 0.01 to 100 of ten portfolios of a million claims each, on a fresh server. They took 16 s upwards and 25 s downwards.
- 1,000 analysts' medians of overlapping sets of portfolios, with middle claims far apart and claims beyond both ends.
- Memory filled at 32 MB and at 64 MB, and then 3,960 more snapshots, every free connection, and FINDs that timed out. The server stayed up, and recovered once snapshots were forgotten.
- An answer over nine minutes late, both idle timeouts, half a line and 30,000 whole ones queued behind a waiting FIND, and an analyst that never reads, also at a shutdown.
- Snapshots named `IN`, `END`, `ERR`, `@` and `a@b` in a portfolio named `median`, with tabs and CRLF.
- Settings with an empty token, a shared one, a misspelled region, two tokens for one region, and tokens in JSON.

I have no gap to add to the six above.
