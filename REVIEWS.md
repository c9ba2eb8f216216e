# Reviews

## 2027-01-07, at ebfbc78
**No bug found.**

### What was tried
- 20,000 random processes of up to 12 stages, with mixed rows, traps, left-out stages, up to four
  plans and the backlog, against a new model that solves every removal from scratch. Every word and
  figure matched, and `--backlog` changed nothing above its section.
- Odd files: byte order marks, line endings, UTF-16, quotes, notes that look like rows, a file given
  twice or cut short, 28 ways to write a cost or a share, and names with control or wide characters.
  Also links, pipes, the report as its own input, and a full disk. Nothing panicked.
- Sizes: two million tickets (2.4 s), one ticket of three million rows (0.5 s), 100 stages that all
  lead to each other (1.2 s), 5,000 endings (4 s), 1,000 traps (2.7 s) and 5,000 plans (1 s).

### For the owner to decide
None of these breaks a written rule, and README.md or NOTES.md names most of them, but each could
hurt a user. The stages are `repair` 30, `review` 10, `legal` 50 and `counsel` 80, and then the
endings `solved` and `abandoned`, at 0. A history is written as its stages.

1. **One open ticket can take away the expected cost.** With 99 of `repair review solved` and one
   `repair legal legal counsel`, `legal` is called "a loop with no way out", and a new ticket's cost
   is `not finite`. Yet the only ticket that went there was seen to leave. Should a loop whose exits
   were all left out be left out too?
2. **Overlapping exports make up rework, with no warning.** `repair review solved` and the open
   `repair review` have no rework, and 0 still to spend. Give the open ticket's two rows again, and
   the advice is to remove `review -> repair`, saving 40.00, with 40.00 still to spend. Repeats are
   only refused for finished tickets. Should README.md warn of this, or a time column be read?
3. **The best plan can be to give up.** With `repair review repair review solved` and
   `repair review abandoned`, the row `quit,repair,review,100%,abandoned,` gives `Best plan: quit,
   saving 30.00 per new ticket`. Solved tickets fall from 50% to 0%, which shows only in that plan's
   own section. Should the `Best plan` line say so?
4. **A plan that halves the trapped tickets gets no credit.** With `repair solved`,
   `repair legal legal` and `repair counsel counsel`, the row `open,legal,legal,50%,solved,` takes
   them from 2/3 to 1/3. It's shown as saving -33.33, and `No plan gives a saving.`
5. **A trap that no new ticket can reach rules a plan out.** With `repair solved` and
   `repair legal legal solved`, the rows `skip,repair,legal,100%,solved,` and
   `skip,legal,solved,100%,,` lower the cost from 80 to 30, and trap no new ticket. The verdict is
   `tickets would have no way out`, and `No plan gives a saving.`
6. **A forecast can rest on very few of the tickets.** With one `repair solved` and 99 of
   `repair legal`, a new ticket is solved with 100% for 30.00. Only the opening lines warn of it. The
   backlog's cost is `not known`, as it is for even one such ticket (the open question in NOTES.md).
7. **One ticket can turn the advice around.** List `fix`, at 80, below `review`. Nine of
   `repair review fix review solved` advise removing `review -> fix`. Add one
   `repair review fix abandoned`, and it's `fix -> review`, which abandons every ticket sent to `fix`.
8. **Many stages are slow, even if few of them lead to each other.** Teams with five stages and 1,000
   tickets each, sharing only the endings, take 15 s for 100 teams, and 140 s and 1.5 GB for 200. Run
   one at a time, those 200 give the same `From` sections in 1.3 s in all. This isn't counted as a
   bug, since 1,000 work stages is five times the most that README.md gives a time for.
9. **A second `--plans` replaces the first, with no warning.** The first file isn't even opened, so
   `Best plan` is only the best of the second.

## 2027-01-07, at 4e12aa3
**No bug found.** This review looked where the one above didn't.

### What was tried
- 300 processes of 13 to 40 work stages, with thousands of tickets on a move, costs and shares of up
  to 26 decimal places, a plan and the backlog. All 299,485 forecast, saving and plan figures matched a
  separate solve modulo a large prime, and each was in lowest terms and rightly rounded.
- 40,000 histories files with up to three random edits, against a reader written from NOTES.md. Each
  gave the report of its plain form, or was refused at the right row.
- 40,000 random plans files, two thirds of them wrong. Just those were refused, each at the right line.
- Wide exports: 4.5 GB with long notes (20 s and 8.7 GB), 200,000 columns, 9 MB cells, long ids that
  differ only at the end, and five million empty rows. Also 200,000 stages that are left out (0.2 s).
- Misused options, closed streams, slow, named and non-blocking pipes, a file name that isn't UTF-8,
  one core, and right-to-left or look-alike stage names. Nothing panicked.

### For the owner to decide
None of these breaks a written rule, but each could hurt a user. The stages are `repair` 30, `review`
10 and `legal` 50, and then the endings `solved` and `abandoned`, at 0.

1. **README.md's advice on reopened tickets can give a wildly wrong forecast.** It says to make `solved`
   a work stage and add an ending, `closed`, but not that the histories then need `closed` rows. Do just
   that, with 98 of `repair review solved`, one `repair review solved repair review solved` and one
   `repair abandoned`. A new ticket is abandoned with 100% and costs 4030.00, the advice is to remove
   `repair -> review`, and the backlog has 398970.00 to spend. With the `closed` rows, it's 1%, 40.30,
   `solved -> repair` and no backlog. No line warns of it, though 99 tickets are counted as unfinished.
   Should README.md say to add the rows, and the report warn when no ticket reached `closed`?
2. **An export of a date range makes new tickets look cheap.** Four of `repair review solved` cost
   40.00. If the range begins midway through two of them, leaving `review solved` and `solved`, a new
   ticket costs 22.50, since those count as starts. The report never shows where tickets start. Should
   it, or should README.md ask for whole histories?
3. **A plan can win by trapping tickets sooner.** With `repair solved` and `repair review legal legal`,
   the row `dump,repair,review,100%,legal,` sends the same half of the tickets straight into the trap.
   It's the best plan, saving 5.00 outside traps, ahead of `cheap,repair,,,,26`, which really saves 4.00.
4. **Opening a trap wins at any price, even if one open ticket made the trap.** With 99 of
   `repair review solved` and one `repair legal legal`, the rows `leak,legal,legal,1%,solved,` and
   `leak,repair,,,,300` add 320.00 to a ticket, and beat `cheap,repair,,,,5`, which saves 25.00. The table
   shows both figures, but the `Best plan` line says only that `leak` makes the cost finite.
5. **Open tickets that are listed newest first aren't refused,** as finished ones are. With
   `repair review solved`, the open `repair review` has 0 still to spend. Reversed, it has 50.00, and
   the advice is to remove `review -> repair`, which no ticket did. A time column would settle this too.
6. **Two stray quotes in an ignored column lose the rows between them.** Give
   `repair review repair review solved` a `note` column, with a ditto mark, `"`, on its second and third
   rows. That's valid CSV for one long note, so the third row is lost with no warning. The cost is 50.00
   and not 80.00, and the advice is to remove `review -> review`.
7. **Plans can take much longer than README.md says.** It gives about 10 s for twenty plans on 100
   stages that all lead to each other. That holds for one cut each (6 s). If each cuts one move from
   nearly every stage, they take 17 s, or 65 s with a spreadsheet's shares, such as `33.3333333333333%`.
   Twenty plans that each set one cost take ten work stages and 5,000 endings from 3 s to 14 s. With no
   plans, 100 work stages and 5,000 endings take 30 s.

## The owner's answers to both reviews
The ticket "Five ways that I'm misled with no warning" answers cases 2, 3 and 9 of the first review,
and 1, 2 and 5 of the second. README.md has the rules that came of it. The owner settled all the other
cases as built.
