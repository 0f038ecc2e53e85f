# Notes

## Open questions
SPEC.md is a brief, so each of these was decided here. The owner may want another answer.

- **Weighted average or FIFO?** Weighted average: last month's unfinished value is pooled with this month's costs.
- **Where does ordinary breakage end?** At a percentage that the owner sets for each stage of a design. Whatever breaks beyond it in a month is unusual loss.
- **Who splits a bill that covers several designs?** The bookkeeper. Each cost names one design and one stage, since a split by tile count would charge a plain design for an intricate one's painting.
- **What about a cost that no tile can bear yet,** such as paint bought before any tile reaches painting? It waits in that stage's unfinished work. It's never written off.

## Rules that must always hold
1. No cent appears or vanishes. Opening value plus new costs equals finished goods, unfinished work and unusual loss, and a month opens with just what the last one left.
2. A broken tile bears no cost from stages that it never reached.
3. Breakage within the allowance is part of the good tiles' cost, and breakage beyond it never is.
4. If I start the suggested number of blanks, and every stage loses what it has been losing, I can fill the order.
5. No stage passes on, breaks or repaints tiles that it didn't have.
6. A closed month's figures stay as they are, unless the owner reopens it.
7. A foreman never sees or enters money.
