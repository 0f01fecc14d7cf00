# Notes

## Open questions
- **Which runs are "related"?** Each allowance's terms decide: none, all of one engineer's runs, or only those that also name the same study. The default is none, since sharing by mistake would break a license.
- **Should waiting jobs be served in order?** They aren't. Keeping a free slot for an older job would have it hold part of its request, so a job with many needs can be overtaken for as long as one of them is short.
- **Can a job need several copies of one feature?** No. A run is one copy of each feature that it names, and naming one twice is refused.

## Rules that must always hold
1. We never use more copies than we bought.
2. A waiting job holds no part of its request, and a job starts only with all of it.
3. A shared slot stays taken until its last run ends, and is free after that, however the run ended.
4. A batch job never gets a place that's set aside for interactive work, not even by sharing it.
5. A slot is shared only by one engineer's runs, and only where its terms allow.
6. A job gets the least wasteful cover, and doesn't wait when there is one.
7. The report blames a wait only on the features that were short at the time.
