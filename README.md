# endup

`endup` is a command that works out where support tickets, or other work items, end up when they can be
sent back for rework. You give it the histories of past tickets, and what a visit to each stage costs.
It tells you the exact chance of each ending, how often a ticket can expect to visit each stage, what
a ticket can be expected to cost, and which rework step would save most if you removed it. It can also
price [plans of your own](#pricing-plans), and forecast [today's backlog](#todays-backlog).

## A first run
You need two CSV files. The stages file, such as [example/stages.csv](example/stages.csv), lists each
stage with the cost of one visit:

    stage,kind,cost
    triage,work,5
    repair,work,40
    review,work,12.50
    solved,ending,0
    abandoned,ending,0

The histories file has a row for each visit that a ticket made.
[example/tickets.csv](example/tickets.csv) has seven tickets. These are its first two, and the second
was sent back once:

    ticket,stage
    T-1,triage
    T-1,repair
    T-1,review
    T-1,solved
    T-2,triage
    T-2,repair
    T-2,review
    T-2,repair
    T-2,review
    T-2,solved

From the top of this project, build the program and run it on those files:

    stet build
    tmp/main example/stages.csv example/tickets.csv

With no second file, it reads the histories from standard input. The output is in
[example/report.txt](example/report.txt). It counts the moves between stages, gives a forecast from
each work stage, and ends like this, with each figure rounded and then as an exact fraction:

    For a new ticket
      ends in solved     68.23%  320/469
      ends in abandoned  31.77%  149/469
      visits to triage     1.32  621/469
      visits to repair     1.69  792/469
      visits to review     1.54  720/469
      expected cost       93.36  6255/67

    Saving per new ticket, if one rework step is removed
      repair -> triage   5.31  8190/1541
      review -> triage   8.71  133600/15343
      review -> repair  28.79  449400/15611

    Best step to remove: review -> repair, saving 28.79 per new ticket

    For a new ticket, without review -> repair
      ends in solved     68.67%  160/233
      ends in abandoned  31.33%  73/233
      expected cost       64.57  15045/233

So a new ticket can be expected to cost 93.36 today. If review never sent one back to repair, it would
cost 64.57, and about as many tickets would be solved.

## The input
All the files are CSV in UTF-8, with a header. Other columns are ignored.

- The **stages** file has the columns `stage`, `kind` and `cost`. The kind is `work` or `ending`. The
  cost is for one visit, as in `0` or `12.50`. List the work stages **in the order that work should
  go**, since that's what makes a move a step back. List a stage that mends rejected work **above the
  stage that sends work to it**, as in `fix` above `review`, so that review -> fix is always the step
  back. With `fix` listed last, one ticket abandoned there makes review -> fix a step forward, and the
  advice turns to removing fix -> review.
- The **histories** file has the columns `ticket` and `stage`, with a row for each visit. Each
  ticket's rows are **oldest first**, and different tickets' rows may be mixed. A ticket can't go on
  after an ending, so if solved tickets get reopened, make `solved` a work stage and add an ending,
  `closed`. **Each ticket that's done then needs a `closed` row.** Without one it counts as
  unfinished, and `solved` seems to lead only to reopening.
- Give **whole histories**. One that's missing its beginning, as in an export of a date range, is
  taken as a new ticket, which can make new tickets look too cheap.
- Give **each visit once, oldest first**. A slip in an unfinished ticket isn't caught, and can look like
  rework. If overlapping exports give an open `repair review` twice, or it's listed newest first, that
  counts as a move from review to repair, and you may be told to remove a step that no ticket took.

The program exits with 1 for a mistake in a file or if no ticket has an onward route, 2 for a wrong
command line or a file that can't be read, and 3 if the output couldn't be written.

## The report
These points say how to read the report, and what it takes for granted.

- A ticket's next move is taken to depend only on the stage that it's at. A *new ticket* starts where
  past tickets did, in the same proportions. Visits and costs include the first visit and the ending.
- If those tickets **start at more than one stage**, the last opening line gives them, in the stages'
  order: `New tickets start where these did: repair (2 tickets), review (1 ticket)`. Tickets that
  start at a stage that's left out don't count.
- An **unfinished history** adds the moves that it made, and nothing for where it stops.
- A visited work stage has **no onward route** if the observed moves from it lead to no ending and to
  no loop. It's left out, with the moves into it and the starts at it, and is named at the top:
  `No onward route seen, so left out: counsel (1 ticket), legal (3 tickets)`. Those tickets still
  count as unfinished, and their earlier moves count too.
- The histories **can't tell a ticket that's waiting from one that's stuck for good**. A large count
  on that line means that the forecast leaves many tickets out. If work really stops at a stage, list
  it as an ending.
- An ending that's in no history is **never reached**, and has no chance today. One line at the top
  names all such endings, in the stages' order: `Never reached, so forecast at 0%: closed`. If tickets
  do end there, their last rows are missing, and the other figures are wrong too.
- A **trap** is a loop with no way out, or whose only exits go to stages that were left out. It has a
  chance like an ending. The expected cost is `not finite` from any stage that can reach one, and
  what's spent before a trap or an ending is shown on its own line.
- A **rework step** is a move on a loop that repeats a stage, goes back to an earlier one, or takes a
  detour that only leads back. Once it's removed, the other moves out of its stage keep their
  proportions. A removal that would trap more tickets isn't given a saving. One can save money by
  abandoning more tickets, so look at the chances below the advice.
- If a removal keeps every new ticket out of the traps, it **makes the cost finite**, which beats any
  finite saving. Of several such removals, the one that leaves the lowest cost is advised.

## Pricing plans
A plan is a change that you could make to the process. Give a file of them with `--plans`:

    tmp/main --plans example/plans.csv example/stages.csv example/tickets.csv

In [example/plans.csv](example/plans.csv), a checklist makes repairs dearer, but half of the tickets
that review would have sent back are solved. The other plan stops two steps at once:

    plan,stage,next,cut,instead,cost
    checklist,review,repair,50%,solved,
    checklist,repair,,,,44
    better triage,repair,triage,100%,,
    better triage,review,triage,100%,,
    better triage,triage,,,,8

The report is followed by [example/plans.txt](example/plans.txt), which has each plan's changed moves
and costs, its traps and its forecast for a new ticket. It ends:

    Saving per new ticket, by plan
      checklist      14.50  146736/10117
      better triage  10.69  2149/201

    Best plan: checklist, saving 14.50 per new ticket

    Plan checklist changes where new tickets end
      ends in solved     72.85%  was 68.23%
      ends in abandoned  27.15%  was 31.77%

Rows with the same `plan` are one plan, in any order, and each plan changes today's process on its own.
Put all the plans in one file, since a second `--plans` is refused as a wrong command line.
- A **cost** row fills in only `cost`, the new cost of a visit to `stage`, which may be an ending.
- A **cut** row takes a share, above 0% and at most 100%, of today's chance of the observed move from
  `stage` to `next`. That goes to the stage `instead`, even by a new move. With `instead` blank, it's
  shared among the stage's observed moves that the plan doesn't cut, in today's proportions.

Plans are judged as removals of rework steps are. A plan can make a trap, or open one. If it traps a
stage that isn't trapped today, it has no saving, even if no new ticket could get there.

The best plan is chosen by cost, and **may save by giving up on tickets**. So a section follows the
advice, with a row for each ending whose exact chance for a new ticket differs from today's, even if
the two round alike. Traps get no rows, and with no rows there's no section. It's about the best plan
alone. For one that's tied with it, look at that plan's own forecast.

## Today's backlog
The backlog is the tickets that are still unfinished. To forecast them, add `--backlog`:

    tmp/main --backlog example/stages.csv example/tickets.csv

This adds [one section](example/backlog.txt) at the very end, after any plans. It's always about
today's process.

    For the unfinished tickets
      now at review              1
      will end in solved      0.78  52/67
      will end in abandoned   0.22  15/67
      still to spend         43.51  2915/67

Each unfinished ticket is at the stage of its last row, and goes on as that stage's `From` section
says. The visit that it's on has been paid for, so `still to spend` counts only later ones, including
the ending. If there are no such tickets, the section is the line `No tickets are unfinished.`

Two things add rows. The endings and these rows total the unfinished tickets exactly.
- Each **trap** has a `will be trapped at` row. If any of the tickets is in one or can reach one,
  `still to spend` is `not finite`, and `to spend outside traps` follows.
- A ticket at a stage with **no onward route** has its `now at` row, but nothing is known of what comes
  next. It's counted under `no forecast`, and not toward any ending. `still to spend` is then
  `not known`, and `to spend on the others` follows. If a trap is in reach too, it's `not finite`, and
  the row below is `to spend on the others outside traps`.

A `to spend` row is left out if it would be 0.

## How long it takes
Many tickets are quick, but many work stages are slow, since the exact fractions grow very long. These
runs were measured on four cores. In a *dense* process, every work stage leads to every other.

| Input | Time | Memory |
|-|-:|-:|
| Two million tickets, in ten million rows, over ten stages, with or without twenty plans | 2 s | 540 MB |
| Two work stages and 5,000 endings | 1 s | 200 MB |
| The same, with twenty plans | 5 s | 200 MB |
| 100 dense stages | 1 s | 30 MB |
| The same, with twenty plans that each cut one move by 50% | 3 s | 30 MB |
| The same, with twenty plans that each cut a move from every stage by 33.3333333333333% | 40 s | 80 MB |
| 200 dense stages | 8 s | 280 MB |
| 100 separate teams, each with five stages and 1,000 tickets | 9 s | 240 MB |
| 200 such teams | 112 s | 1.5 GB |

**Make one run for each team,** if teams don't pass tickets to each other. The program solves all of
its stages together, even those that never meet. One such team takes about 0.01 s.

**Plans can take minutes.** Each is solved afresh, and takes longer if it has many cuts or long shares.
With other histories, those twenty long plans on 100 dense stages took from 29 s to 67 s, and one such
input has been reported to take 247 s.

Memory grows with the number of rows, and with the square of the stages, including the endings. Stages
that are left out don't count toward that square.

## How far to trust it
Counting the moves and finding the traps and the rework steps are proved right for every input. Solving
the equations isn't, but each solution is checked, and figures that come from one that passes are proved
to be exact. Reading the files, joining those steps, rounding and printing are only tested.

No proof can say that your histories are whole and in order, or that new tickets will behave like past
ones. So heed the warnings under [The input](#the-input), and the report's opening lines.

### In detail
The proofs are about runs that finish. If a check fails, the program stops before it prints anything.
Each rule below is proved of one step of the work. Passing each step's result on to the next, and
printing it, are only tested.

**These rules are proved.**
- *Counting.* A ticket's history is its own rows in their order, however they're mixed with others.
  Each move and each start is counted once, except moves into a stage with no onward route and starts
  at one. None is made up.
- *Stages left out.* A stage has an onward route exactly if the observed moves from it lead to an
  ending or a loop. Just the visited stages with none are listed as having none. Only they and the
  unvisited work stages are left out, and the rest keep their costs and their order.
- *Endings.* Only a stage that's listed as an ending is counted as one, wherever a history stops. Just
  the endings that are in no history are listed as never reached, in the stages' order.
- *Traps.* A work stage is in a trap exactly if everywhere that it leads to leads back to it, not
  counting the stages that are left out. Separate traps stay separate, and each of today's is a loop.
- *Rework.* Every rework step outside a trap is found, and nothing else is called one.
- *Plans.* Under a plan, each move has exactly the chance that the rules above give it, and a cut
  stage's moves still total one. Just the costs that it sets change, and new tickets start as today.
- *Unfinished tickets.* Each ticket whose last row is at a work stage is counted once, at that stage,
  even if it's left out. No other ticket is, and the stages keep their order.

**These rules are checked on every run.** Solving the equations isn't proved, so each answer is put
back into them, and has to fit exactly. The check is proved, and so is this, of answers that pass it:
- *Forecasts.* The chances, visits and costs are exact, from each stage and for a new ticket, today or
  under a plan. The chances of all endings and traps total exactly one. A cost is finite exactly if
  the ticket can't reach a trap.
- *Savings.* A rework step or a plan that would trap more tickets, or any stage that isn't trapped
  today, is ruled out, for the right reason. Every other one has the exact saving that you'd get by
  making just that change and solving again.
- *Advice.* Of the rework steps that aren't ruled out, none beats the advised one, which beats doing
  nothing. If none is advised, none beats doing nothing. The same holds for plans and the best plan.
  Here a finite cost for a new ticket beats one that isn't, and otherwise the lower spending outside
  traps wins. Removing a move that isn't rework is never considered, and could save more.
- *Changed endings.* For each plan, just the endings whose exact chance for a new ticket differs from
  today's are found, in the stages' order, each with both chances.
- *The backlog.* Its endings, traps and tickets with no forecast total the unfinished tickets exactly.
  The figures are exact for the tickets that have a forecast, starting where they are, and only later
  visits are charged. They have no finite cost exactly if one of them is in a trap or can reach one.

The advised removal is also solved again from scratch, and has to give the same saving and trap no
more tickets. It's checked too that a new ticket can take each rework step, since a past one did.

**These jobs are only tested.**
- Reading the files: the CSV, the stages, costs and shares, grouping a plan's rows, and refusing
  mistakes, a second `--plans`, or histories in which no ticket has an onward route.
- The `Tickets:` line, how many tickets visited each stage that's left out, and the list of unvisited
  stages.
- That the `New tickets start` line has the starts that were counted, and that the changed endings
  that are printed are the best plan's.
- That the backlog's tickets with no forecast are just those at stages with no onward route, when its
  cost is shown as `not known` or `not finite`, and that `--backlog` changes nothing above its section.
- Which of its stages a trap is named after, and which steps or plans tie and which comes first.
- Rounding, and putting fractions in lowest terms.
- That the program finishes, and no check fails, on valid input.

The whole report is compared with an independent model's, to the byte. That's done for generated
stages files of up to seven stages, with the tickets' rows mixed, and for every set of moves among
three work stages and an ending. Four generated plans at a time are compared too, on up to six stages.
Those stages files, sets of moves and plans are each compared with and without the backlog.
