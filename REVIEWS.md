# Reviews

## 2027-01-07, at ebfbc78
**No bug found.**

### What was tried
- 20,000 random processes of up to 12 stages, with mixed rows, traps, left-out stages, up to four
  plans and the backlog, against a new model that solves every removal from scratch. Every word and
  figure matched, and `--backlog` changed nothing above its section.
- Odd files: byte order marks, line endings, UTF-16, quotes, notes that look like rows, a file given
  twice or cut short, 28 ways to write a cost or a share, and names with control or wide characters.
  Also links, pipes, the report as its own input, and a full disk. Nothing panicked.
- Sizes: two million tickets (2.4 s), one ticket of three million rows (0.5 s), 100 stages that all
  lead to each other (1.2 s), 5,000 endings (4 s), 1,000 traps (2.7 s) and 5,000 plans (1 s).

### For the owner to decide
None of these breaks a written rule, and README.md or NOTES.md names most of them, but each could
hurt a user. The stages are `repair` 30, `review` 10, `legal` 50 and `counsel` 80, and then the
endings `solved` and `abandoned`, at 0. A history is written as its stages.

1. **One open ticket can take away the expected cost.** With 99 of `repair review solved` and one
   `repair legal legal counsel`, `legal` is called "a loop with no way out", and a new ticket's cost
   is `not finite`. Yet the only ticket that went there was seen to leave. Should a loop whose exits
   were all left out be left out too?
2. **Overlapping exports make up rework, with no warning.** `repair review solved` and the open
   `repair review` have no rework, and 0 still to spend. Give the open ticket's two rows again, and
   the advice is to remove `review -> repair`, saving 40.00, with 40.00 still to spend. Repeats are
   only refused for finished tickets. Should README.md warn of this, or a time column be read?
3. **The best plan can be to give up.** With `repair review repair review solved` and
   `repair review abandoned`, the row `quit,repair,review,100%,abandoned,` gives `Best plan: quit,
   saving 30.00 per new ticket`. Solved tickets fall from 50% to 0%, which shows only in that plan's
   own section. Should the `Best plan` line say so?
4. **A plan that halves the trapped tickets gets no credit.** With `repair solved`,
   `repair legal legal` and `repair counsel counsel`, the row `open,legal,legal,50%,solved,` takes
   them from 2/3 to 1/3. It's shown as saving -33.33, and `No plan gives a saving.`
5. **A trap that no new ticket can reach rules a plan out.** With `repair solved` and
   `repair legal legal solved`, the rows `skip,repair,legal,100%,solved,` and
   `skip,legal,solved,100%,,` lower the cost from 80 to 30, and trap no new ticket. The verdict is
   `tickets would have no way out`, and `No plan gives a saving.`
6. **A forecast can rest on very few of the tickets.** With one `repair solved` and 99 of
   `repair legal`, a new ticket is solved with 100% for 30.00. Only the opening lines warn of it. The
   backlog's cost is `not known`, as it is for even one such ticket (the open question in NOTES.md).
7. **One ticket can turn the advice around.** List `fix`, at 80, below `review`. Nine of
   `repair review fix review solved` advise removing `review -> fix`. Add one
   `repair review fix abandoned`, and it's `fix -> review`, which abandons every ticket sent to `fix`.
8. **Many stages are slow, even if few of them lead to each other.** Teams with five stages and 1,000
   tickets each, sharing only the endings, take 15 s for 100 teams, and 140 s and 1.5 GB for 200. Run
   one at a time, those 200 give the same `From` sections in 1.3 s in all. This isn't counted as a
   bug, since 1,000 work stages is five times the most that README.md gives a time for.
9. **A second `--plans` replaces the first, with no warning.** The first file isn't even opened, so
   `Best plan` is only the best of the second.
