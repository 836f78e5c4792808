# Reviews

## 2027-01-08, at 32130d4
**No bug found.**

### What I tried
All of it was on the built server, over sockets.
- 1,600 random FINDs against Python's sort and count, comparing whole replies. They mixed all three kinds of target in 1 to 10 portfolios, with ties, empty regions, negative claims and claims at and beyond both ends. No count was asked for twice, and no region without a negative claim was asked about a negative amount. All 10,001 percentiles of one set were right too.
- Twelve analysts for a minute, while 1,600 snapshots were replaced or brought back. Each of 170,000 results was right for the snapshots that it named.
- Odd spellings of percentiles, amounts, names and sizes; another role's token; 300 wrong tokens and 2,000 silent strangers; a line cut short; and 2,500 FINDs in one pipe.
- A silent region, a slow one, a late answer, a corrected contradiction, and a restart during a FIND.
- 1,000 analysts, each on ten of 100 portfolios with a trillion claims a snapshot. All had a result in 30 s. Beside 990 stuck FINDs, a percentile of ten everyday portfolios took under 0.5 s.
- One portfolio with every count that it can remember, which took 390 MB of the README's 600. With memory full, ANSWERs got `ERR busy` and known results were still given. Forgetting snapshots made room again.

### For the owner to decide
README.md or NOTES.md names each of these gaps, so I don't count them as bugs. Each could hurt a user, and the worst is first.

1. **A region that corrects its claims but keeps the snapshot's name gives a wrong result, with no warning.** German fixes `q4` with 100 900, the others are empty, and an analyst sends `FIND 0`. German reconnects and fixes `q4` with 400 700, counting truthfully both times. `FIND median` then gives `MEDIAN 400`, from middle claims of 100 and 700, though the two sets' medians are 500 and 550. `FIND under:200` still counts the claim of 100. The size is the same and no count conflicts, so nothing is refused. Restarting demo/region.py with a corrected amount does just this. Should a SNAPSHOT carry a fingerprint of its claims?
2. **An analyst can read out any single claim.** `FIND under:75025 under:75026` showed that French holds a claim for exactly 75025. Should analysts be able to?
3. **One analyst can use up a portfolio's counts for everyone.** 2,500 FINDs of 200 new amounts did it in 6 s. The regions then get `ERR full`, on which demo/region.py exits, and the analyst only sees `ERR missing` a minute later. An ANSWER is refused if it wouldn't fit whole, so this came at 499,801 counts. Full memory looks the same to an analyst, and affects all portfolios. Should there be quotas?
4. **A FIND keeps its share of the 1,000 targets after its analyst hangs up.** Five FINDs of 200 targets `IN motr`, a misspelling, were each abandoned at once. Another analyst's FIND that needed a count got `ERR busy` for the next 60 s.
5. **Without `@name`, a result combines whatever is current.** French's `q1` was counted with the others' `q4`. Only the SNAPSHOT lines show it.
6. **A region that counts "up to" in place of "below" isn't noticed.** With every claim at 100 and all four counting that way, the reply was `MEDIAN 99`.
