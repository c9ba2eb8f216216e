# Notes

## Open questions about the spec
- **What is a rework step?** Decided: a move on a loop after which a ticket can't get off that loop
  without visiting the stage it just left, or one listed above that in the stages file. So a
  detour such as review -> fix -> review is rework, but with fix listed last, one ticket abandoned
  from fix makes it a step forward, and only fix -> review is then tried. The alternative is for the
  owner to mark the rework stages or moves.
- **What does removing one mean?** Decided: the move is never made, and the other moves out of its
  stage keep their proportions. That can send more tickets to a bad ending, so the new chances are
  printed beside the saving.
- **What about a stage that only unfinished tickets reached, and none left?** It can't be an ending,
  and the chances have to total one. Decided: it's a trap of one stage. So one open ticket at a new
  stage makes a new ticket's cost not finite. The alternative is to call it unknown, or to leave out
  the moves into that stage.
- **What about a ticket that is reopened after an ending?** An ending is never left. Decided: the
  input is refused, rather than cut short or split in two.
- **Which removal saves most when there's a trap, and so no finite cost?** Decided: one that
  makes the cost finite beats any that doesn't. Otherwise removals are compared by what is spent
  outside traps, and one that would trap more tickets or make a new trap is never advised. One that
  traps fewer tickets, but still some, gets no credit for that. The alternative is to rank by the
  chance of a trap first.
- **May a stage's name hold a tab or a line break?** Decided: yes, and each is printed as U+FFFD, so
  two names that differ only in those look the same. The alternative is to refuse such names.

## Rules that must always hold
1. From every stage, the chances of all endings and traps total exactly one.
2. A loop with no way out is named as a trap. Neither it nor a stage that can lead to it is ever
   given a finite cost.
3. An unfinished history is never treated as an ending.
4. Every move in my histories is counted once, and no move is made up.
5. The chances, visits and costs are exact for those counts.
6. The rework step that I'm told to remove saves at least as much as any other, and removing it
   traps no more tickets. If any removal would leave a finite cost, the advice leaves no higher one.

## Other rules
- Spaces around a cell are dropped, and rows with nothing in them are skipped. Column names and kinds
  may be in any case, but stage names and ticket ids have to match exactly.
- A column that's read can't be in the header twice, though others can. A row that has anything in it
  needs as many cells as the header.
- A cell with a quote in it has to be quoted, even in a column that's ignored. Only plain spaces and
  tabs may stand outside the quotes.
- A stage in a history has to be in the stages file, and a cost can't be blank or negative.
- A histories file with no tickets is refused. A stages file with no ending isn't: all ends in traps.
- Two rows in a row for the same ticket and work stage are two visits, and so a rework step.
- A work stage that no ticket visited is named and left out. An ending that none reached has chance 0.
- A trap is named after its first stage in the stages file. Moves inside it aren't rework steps.
- A stage that can't be reached gets no line of visits.
- If removals tie, the first in the stages' order is advised, and the others are named.
- Rounded figures have two places, with halves away from zero. One that isn't exactly zero or 100% is
  never shown as such, but as `<0.01`, `>-0.01` or `>99.99%`.
