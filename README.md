# Median Across Four Regions

A TCP server that finds exact percentiles of the claims that four regions hold, by asking them counting questions. SPEC.md has the brief.
