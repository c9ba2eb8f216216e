# Notes

## Open questions about the spec
None.

## Rules that must always hold
1. From every stage in the report, the chances of all endings and traps total exactly one.
2. A loop with no way out is named as a trap. Neither it nor a stage that can lead to it is ever
   given a finite cost. A cost is not finite only if the ticket can get into such a loop.
3. Where an unfinished history stops is never an ending, nor by itself a trap.
4. Every move in my histories is counted once, except the moves into stages with no onward route.
   The report names just those stages on its `No onward route seen` line, and no move is made up.
5. The chances, visits and costs are exact for those counts.
6. The rework step that I'm told to remove saves at least as much as any other, and removing it
   traps no more tickets. If any removal would leave a finite cost, the advice leaves no higher one.
7. A plan loses no ticket and makes none up: each work stage's moves total exactly one, and so do the
   chances of all endings and traps. Its figures are exact.
8. Under a plan, a new ticket's cost is finite exactly if it can't reach a trap.
9. No plan beats the one named best, which traps no more tickets than today.
10. The backlog section accounts for every unfinished ticket just once, and for no finished one. Its
    figures are exact.
11. Everything above the backlog section is the same with and without `--backlog`.
12. The `Never reached` line names just the endings that no ticket reached.
13. The `New tickets start` line names just the starts that the forecast uses, with their true counts.
    It's there whenever they're at more than one stage.
14. I'm never told that a plan is best without seeing each ending whose chance it changes.

## Other rules
- A visited work stage has no onward route if the observed moves from it lead to no ending and to no
  loop. A move from a stage to itself is a loop.
- Such a stage is left out, and so is every move into it. Apart from its opening lines, the report is
  the one that the histories would give with those visits cut off. A ticket that starts at such a
  stage doesn't count toward where new tickets start.
- The `Tickets:` line counts every ticket, and those that were cut short are unfinished. Below it and
  `Never visited`, one line names the stages with no onward route, in the stages' order, each with
  the number of tickets that visited it.
- If every ticket starts at a stage with no onward route, there's no report. The exit code is 1, and
  the message names the histories file and says that no ticket has an onward route.
- A trap is always a loop. A loop whose only observed exits go to stages that were left out is one.
- The stages' order decides what's rework, and it isn't marked by hand. A rework step is a move on a
  loop after which a ticket can't get off that loop without visiting the stage that it just left, or
  one listed above that.
- A removed move is never made, and the other moves out of its stage keep their proportions.
- A removal that makes the cost finite beats any that doesn't. Otherwise removals are compared by what
  is spent outside traps, and one that would trap more tickets or make a new trap is never advised.
  One that traps fewer tickets, but still some, gets no credit for that.
- A ticket that goes on after an ending is refused.
- A stage's name may hold tabs and line breaks. Each is printed as U+FFFD.
- Spaces around a cell are dropped, and rows with nothing in them are skipped. Column names and kinds
  may be in any case, but stage names and ticket ids have to match exactly.
- A column that's read can't be in the header twice, though others can. A row that has anything in it
  needs as many cells as the header.
- A cell with a quote in it has to be quoted, even in a column that's ignored. Only plain spaces and
  tabs may stand outside the quotes.
- A stage in a history has to be in the stages file, and a cost can't be blank or negative.
- A histories file with no tickets is refused. A stages file with no ending isn't, so long as
  some ticket can reach a loop: all ends in traps.
- Two rows in a row for the same ticket and work stage are two visits, and so a rework step.
- A work stage that no ticket visited is named and left out. An ending that none reached is kept.
- A trap is named after its first stage in the stages file. Moves inside it aren't rework steps.
- A stage that can't be reached gets no line of visits.
- If removals tie, the first in the stages' order is advised, and the others are named.
- Rounded figures have two places, with halves away from zero. One that isn't exactly zero or 100% is
  never shown as such, but as `<0.01`, `>-0.01` or `>99.99%`.
- Each plan changes today's process on its own, and new tickets start where they do today. Its rows
  may stand anywhere and in any order. Plans are printed in order of first appearance.
- A cut takes its share of today's chance, so it takes nothing of what another cut adds to that move.
  With `instead` blank, a move that the plan cuts gets none of it, and nor does a new move.
- A share, like a cost, may have any number of digits. No space may stand before its `%`.
- Plans are compared as removals are. One that traps a stage that isn't trapped today has no saving,
  even if no new ticket could get there. Of tied plans, the first is best and the others are named.
- A plan's name can't be blank, has to match exactly, and is printed like a stage's.
- A plans file needs all six columns, and at least one plan.
- A plans row is refused if it's of neither kind, has a bad share or cost, names a stage that isn't
  listed or is left out, cuts a move that wasn't observed, has its `next` as its `instead`, or repeats
  a move or a cost of its plan. So is a cut with `instead` blank, if its plan cuts every move out of
  that stage. That's looked for once every row has been read, and the first such row is named.
- The plans file is read last, so a mistake in the stages or the histories is reported first.
- An unfinished ticket is now at the stage of its last row, even if that stage is left out. It's never
  moved back to an earlier one. The backlog's endings, traps and tickets with no forecast total the
  unfinished tickets exactly.
- The backlog is about today's process, whatever plans are given. Only the visits after a ticket's
  last row are still to be paid for, and those include its ending.
- The backlog has a row for each trap, even at 0. Its cost is not finite if any of its tickets is in a
  trap or can reach one, even if others have no forecast.
- If the backlog's cost is not finite or not known, the part that can be priced follows, unless it's 0.
