# Reviews

## 2027-01-08, of 08e2f04
No wrong plan was found. There's one bug in speed, and a small one in a message.

### What was tried
All of it was through a C caller of the release build.
- 20,000 small requests, with twins, marks, maintenance, rough tables and mixed levels, against a separate exact planner. All agreed on whether to refuse, and on shortfall, exposure, cost and starts.
- 600 requests for eight machines, built from a schedule that meets the demand. The default width met it in all of them.
- 900 requests of one to two days for five to eight machines, retrying wider where shortfall or exposure might have been avoidable.
- 300 plants whose slopes nearly tie, of up to a gigawatt, for time. Plans of up to a year, changing one machine's mark, maintenance or minimum times.
- Malformed tables and periods, numbers out of range, bad levels and `bool`s, a heap after a stopped call, and README.md's example.

### Bugs
**1. One long minimum time turns seconds of work into minutes.**

The plant has machines `i` = 0 to 7, of capacity `c = 1000 + 250 i` kW. Each has rows at `t` = 0, 200 and 400 tenths of a degree. A row has the loads `c k / 4`, rounded down, for `k` = 1 to 4, and the power at each is the load times `g + t / 8 + i`, where `g` is 150, 115, 110 and 125. Each has a minimum run of 4, a minimum rest of 2, a start cost of 40,000 and `hours_in_state` 24. Only machine 0 is running. With `x = cos(π h / 12)`, hour `h` has a demand of `15000 (0.5 - 0.2 x)` and a temperature of `230 - 80 x`, both rounded down. Nothing is asked, and the width is the default, unless a row says otherwise.

| Hours | Change to the plant | Time | Optimal |
|-|-|-|-|
| 720 | Machine 0 is stopped, and in maintenance throughout | 2 s | Yes |
| 720 | Machine 0 has just stopped, with a minimum rest of 720 | **320 s** | No |
| 720 | The same, at width 1 | 3 s | No |
| 8,760 | None | 36 s | Yes |
| 8,760 | Machine 0 is held on by a minimum run of 10,000 | **280 s** | Yes |
| 336 | Every minimum time is 24, and every hour asks for standby | **73 s** | No |

The second row should take seconds. Its machine is out for the whole plan, just as in the first, and the first three rows all give the same loads in every hour. The two years also have the same energy and start costs. README.md allows minimum times of up to 1,000,000 hours, and says that a year takes a minute, and that a plan which uses the whole width takes 1 to 2 s a day. The second row took 11 s a day, and the last 5 s. The time grows much faster than the plan: with a rest of 1,000, one week took 4 s, two took 52 s, and 30 days took 310 s. Plans of one or two days stayed quick.

**2. `chiller_stopped()` doesn't say why for a bad level or `bool`.** Pass an hour with `.protection = 3`, or a machine whose `is_running` or `is_spare_only` byte is 2. README.md says that the call stops "and `chiller_stopped()` says why", so the text should name the kind of value, as it does for a number out of range. The call does stop, but the whole text is `Where at the boundary`.

### For the owner to decide
These follow README.md and NOTES.md, or aren't covered by them, but could hurt a user. T and E are as in TICKET.md, every hour is at 25 °C unless it's given, and the plans in 1 to 4 are marked optimal.
1. **A protected hour can rest on a machine that the planner itself wouldn't start.** Take a running T, a stopped machine with a table from 600 to 2,000 kW, and 300 kW that asks for standby. The hour is protected, with a reserve of 700 and no exposure. Planned again without T, all 300 kW are shortfall. The same happens if the standby machine's minimum run would reach an hour that's too hot for its table. Should such a machine count?
2. **A worn machine can be given the whole load.** Take a running T, a running spare-only E that's 1 hour into a minimum run of 4, and five hours of 800 kW that ask for nothing. The plan stops the healthy T, and E carries all 800 kW for three hours, because it's cheaper. No hour is protected. The ticket says that E gets no work and stops straight away. If E's repair is booked for hour 1, there's no plan at all. These are NOTES.md's two open questions, though its "shares the load" doesn't suggest this much.
3. **One kilowatt below a table can cost hours of cooling.** A stopped T with a minimum run of 4 gets demands of 900, 900, 900 and 199 kW. It's never started, and all 2,899 kWh are shortfall. With 200 in the last hour, there's none. May a machine overcool, or cycle, to avoid that?
4. **A plan can leave the next one with no answer.** A stopped T with a minimum run of 4 is started for a plan of one hour of 900 kW. If the next plan begins with 100 kW, the call fails, with no plan for any machine or hour. README.md's extra hours help only if the forecast holds, and it warns only of a rest, not of a refusal.
5. **The default width can leave shortfall or exposure that could be avoided.** Of 400 smooth 36-hour requests for eight machines, with minimum times of 4 to 12 and much maintenance, five did better at width 65,536. All five asked for standby, and were marked not optimal. One had 543 kWh more shortfall than the wider search, and another 7,489 kWh more exposure.
6. **A stopped call frees the earlier plans on its heap.** Plan one request, then pass a demand of -1 with the same heap. Reading the first plan is now a use after free, and a further good request gets `chiller_HEAP_LOST`. That's how Stet's heaps work, but README.md doesn't say so, and the demo keeps three plans on one heap. A job that falls back on its last good plan needs a heap for each call.

## 2027-01-08, of 2400a02
This looked where the review above didn't. No wrong plan was found, and there's one more bug in speed. The code hasn't changed, so that review's bugs and questions are still open.

### What was tried
All of it was through a C caller of the release build.
- 400 plans of one to two days with nothing marked, against a build of e8c6e53, from before the ticket. The plans were the same, and so was the total time. Listing the machines backward changed no shortfall or exposure, and marking one as a spare never left more of them than putting it in maintenance.
- 800 days for eight machines, with twins, sudden dips in demand and several maintenance periods. The 90 that weren't marked optimal were retried at width 65,536.
- 3,000 requests of 60 hours, planned whole and then in two parts as README.md says.
- For time: 1,500 single hours with flat or tied tables of up to 100 points, tables of 2,001 rows, and 7,300 maintenance periods for each machine. None took a second.
- Failed allocations, heap limits, 1,000 plans on one heap, threads with small stacks that mix good and stopped calls, each bounded field of a machine or an hour out of range, and the header as C++. Nothing leaked or went wrong.

### Bugs
**3. The retry that README.md advises takes minutes for one smooth day, and changes nothing.**

Take the plant and the hours of bug 1, for 24 hours that all ask for standby, with every minimum run at 12. Machine 7 has the maintenance period {13, 15}. Machine 0 has the periods below.

| Machine 0's maintenance | Width | Time | Optimal |
|-|-|-|-|
| {10, 21} | 4,096 or 65,536 | 0.05 s | Yes |
| {10, 12} and {20, 21} | 4,096 | 0.9 s | No |
| The same | 32,768 | 22 s | No |
| The same | 65,536 | **83 s** | No |
| The same | 131,072 | **178 s** | No |
| The same | 262,144 | **Given up after 7 minutes** | |

Every run that ended has no shortfall, 2,995 kWh of exposure, and 26,689,790 Wh of energy and starts. The two requests allow the same lineups and the same standby, since machine 0 has no time for a minimum run between its two periods. So the first row's plan is the best for both, and the others should take seconds too. With two periods, only 995 kWh of the exposure is reported as plant gap, so README.md tells the caller, in bold, to retry wider. It warns of "a very wide search", but gives no time for one, and here 16 times the width takes 90 times as long. Five of the 90 drawn retries also took over a minute.

### For the owner to decide
These follow README.md and NOTES.md, or aren't covered by them, but could hurt a user. T and E are as in TICKET.md. Every hour is at 25 °C and asks for nothing, unless that's given.

7. **A healthy plant can be shut down now, to gain 1 kWh later.** A running T with a minimum rest of 4 gets demands of 900, 900, 900, 100, 1,000, 1,000 and 701 kW. The optimal plan stops it at once, and gives no cooling at all for four hours. With 699 in the last hour, it cools the first three hours instead. Shortfall is weighed only by its total, so a 2 kW change in a forecast six hours out decides this. Should sooner shortfall, or a whole hour without cooling, weigh more?
8. **The extra hours that README.md asks for aren't enough, even when the forecast holds.** Take a running T, and a stopped E with minimum times of 4 and maintenance in hour 4 alone. There are five hours of 800 kW and then three of 1,500. Planned whole, there's no shortfall. To use hour 0, pass it with four extra hours, which is the longest minimum time. That plan starts E, and planning on from hour 1 leaves 1,500 kWh short. All three plans are marked optimal. A start commits a machine to its run and then perhaps its rest, so should README.md ask for their sum? Of the 3,000 drawn requests, 91 did worse in two parts.
9. **One dip in demand can make the default width miss much of the cooling, with nothing asked and no maintenance.** Eight T have minimum times of 8 and `hours_in_state` 24, and the first three are running. Hour `h` of 24 has a demand of `4500 - 1500 cos(π h / 12)`, rounded down, except that hour 10 has 600. The default width leaves 4,505 kWh short, and a width of 32,768 leaves 810, in 4 s. Neither is marked optimal. This is item 5's gap, but larger: one drawn day was 11,564 kWh worse than its best plan. Should the library widen by itself while there's shortfall?
10. **One hour that's 0.1 °C beyond the tables costs cooling in the hours around it.** Two running T have the same points in rows at 25 and 40 °C, and a minimum run of 4. Eight hours of 1,600 kW are at 39 °C, except that hour 2 is at 40.1. Hour 2 gets no cooling, as SPEC.md requires, but the rests also leave hours 0, 1, 3 and 4 each 600 kW short. The optimal plan stops one machine in hour 0. Should README.md tell callers to give rows beyond any weather that they expect?
11. **Two easy slips in C aren't in README.md.**
    - Passing a plan from `chiller_try_plan` to `chiller_drop_Plan`, as hosts/c/tests.c does with plans from `chiller_plan`, aborts the process with "double free or corruption". A plan on a heap needs `chiller_try_drop_Plan`. A freed heap also gives `chiller_HEAP_LOST` until it's zeroed again.
    - README.md says that a caller that sets no level "only has to be recompiled". One that fills in `malloc`'s hours field by field passes whatever byte was there. A 2 silently asks for running protection, and a byte above that stops the call. README.md warns of this for machines, but not for hours.
