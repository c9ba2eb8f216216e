# Notes

## Rules that must always hold
1. No ticket is lost or made up, today or under a plan. Each work stage's moves total exactly one, and
   so do the chances of all endings and traps, from every stage in the report and for a new ticket.
2. A loop with no way out is named as a trap. Today or under a plan, a cost is finite exactly if the
   ticket isn't in a trap and can't reach one.
3. Where an unfinished history stops is never an ending, nor by itself a trap.
4. Every move in my histories is counted once, except the moves into stages with no onward route.
   The report names just those stages on its `No onward route seen` line, and no move is made up.
5. The chances, visits and costs are exact for those counts, today, under a plan and for the backlog.
6. No rework step saves more than the one that I'm told to remove, and no plan beats the one named
   best. Neither traps more tickets than today. If removing any rework step would leave a finite cost,
   the advice leaves no higher one.
7. I'm never told that a plan is best without seeing each ending whose chance it changes.
8. The backlog section accounts for every unfinished ticket just once, and for no finished one.
9. The `Never reached` line names just the endings that no ticket reached.
10. The `New tickets start` line names just the starts that the forecast uses, with their true counts.
    It's there whenever they're at more than one stage.

## Other rules
These are the ones that neither SPEC.md nor README.md gives.

### Reading the files
- Spaces around a cell are dropped, and rows with nothing in them are skipped. Column names and kinds
  may be in any case, but stage names, ticket ids and plan names have to match exactly.
- A column that's read can't be in the header twice, though others can. A row that has anything in it
  needs as many cells as the header.
- A cell with a quote in it has to be quoted, even in a column that's ignored. Only plain spaces and
  tabs may stand outside the quotes.
- A cost or a share may have any number of digits. A cost can't be blank or negative, and no space may
  stand before a share's `%`.
- A stage in a history has to be in the stages file.
- A histories file is refused, by name, if it has no tickets, or if they all start at stages with no
  onward route. A stages file needs no ending, so long as some ticket can reach a loop.
- A plans file needs all six columns, and at least one plan. It's read last, so a mistake in the stages
  or the histories is reported first.
- A plans row is refused if it's of neither kind, has a blank plan or a bad share or cost, names a stage
  that isn't listed or is left out, cuts a move that wasn't observed, has its `next` as its `instead`,
  or repeats a move or a cost of its plan. So is a cut with `instead` blank, if its plan cuts every move
  out of that stage. That's looked for once every row has been read, and the first such row is named.

### The figures and the advice
- Two rows in a row for the same ticket and work stage are two visits. Such a move is a loop.
- The stages' order alone decides what's rework. A rework step is a move on a loop after which a ticket
  can't get off that loop without visiting the stage that it just left, or one listed above that.
  Moves inside a trap aren't rework steps.
- A removal or a plan that traps fewer tickets, but still some, gets no credit for that.
- Of removals that tie, the first in the stages' order is advised, and of plans, the first in the file.
  The others are named.
- A plan's cut takes nothing of what another of its cuts adds to the same move.

### Printing
- The `Tickets:` line counts every ticket, even one that starts at a stage that's left out.
- Below it, the `Never visited` line names the work stages that no ticket visited, which are left out.
  Next is the `No onward route seen` line, in the stages' order, with the tickets that visited each.
- A trap is named after its first stage in the stages file.
- A stage that can't be reached gets no line of visits.
- Plans are printed in order of first appearance.
- Rounded figures have two places, with halves away from zero. One that isn't exactly zero or 100% is
  never shown as such, but as `<0.01`, `>-0.01` or `>99.99%`.
- The name of a stage or a plan may hold tabs and line breaks. Each is printed as U+FFFD.
