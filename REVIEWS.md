# Reviews

## 2027-01-08, of 08e2f04
No wrong plan was found. There's one bug in speed, and a small one in a message.

### What was tried
All of it was through a C caller of the release build.
- 20,000 small requests, with twins, marks, maintenance, rough tables and mixed levels, against a separate exact planner. All agreed on whether to refuse, and on shortfall, exposure, cost and starts.
- 600 requests for eight machines, built from a schedule that meets the demand. The default width met it in all of them.
- 900 requests of one to two days for five to eight machines, retrying wider where shortfall or exposure might have been avoidable.
- 300 plants whose slopes nearly tie, of up to a gigawatt, for time. Plans of up to a year, changing one machine's mark, maintenance or minimum times.
- Malformed tables and periods, numbers out of range, bad levels and `bool`s, a heap after a stopped call, and README.md's example.

### Bugs
**1. One long minimum time turns seconds of work into minutes.**

The plant has machines `i` = 0 to 7, of capacity `c = 1000 + 250 i` kW. Each has rows at `t` = 0, 200 and 400 tenths of a degree. A row has the loads `c k / 4`, rounded down, for `k` = 1 to 4, and the power at each is the load times `g + t / 8 + i`, where `g` is 150, 115, 110 and 125. Each has a minimum run of 4, a minimum rest of 2, a start cost of 40,000 and `hours_in_state` 24. Only machine 0 is running. With `x = cos(π h / 12)`, hour `h` has a demand of `15000 (0.5 - 0.2 x)` and a temperature of `230 - 80 x`, both rounded down. Nothing is asked, and the width is the default, unless a row says otherwise.

| Hours | Change to the plant | Time | Optimal |
|-|-|-|-|
| 720 | Machine 0 is stopped, and in maintenance throughout | 2 s | Yes |
| 720 | Machine 0 has just stopped, with a minimum rest of 720 | **320 s** | No |
| 720 | The same, at width 1 | 3 s | No |
| 8,760 | None | 36 s | Yes |
| 8,760 | Machine 0 is held on by a minimum run of 10,000 | **280 s** | Yes |
| 336 | Every minimum time is 24, and every hour asks for standby | **73 s** | No |

The second row should take seconds. Its machine is out for the whole plan, just as in the first, and the first three rows all give the same loads in every hour. The two years also have the same energy and start costs. README.md allows minimum times of up to 1,000,000 hours, and says that a year takes a minute, and that a plan which uses the whole width takes 1 to 2 s a day. The second row took 11 s a day, and the last 5 s. The time grows much faster than the plan: with a rest of 1,000, one week took 4 s, two took 52 s, and 30 days took 310 s. Plans of one or two days stayed quick.

**2. `chiller_stopped()` doesn't say why for a bad level or `bool`.** Pass an hour with `.protection = 3`, or a machine whose `is_running` or `is_spare_only` byte is 2. README.md says that the call stops "and `chiller_stopped()` says why", so the text should name the kind of value, as it does for a number out of range. The call does stop, but the whole text is `Where at the boundary`.

### For the owner to decide
These follow README.md and NOTES.md, or aren't covered by them, but could hurt a user. T and E are as in TICKET.md, every hour is at 25 °C unless it's given, and the plans in 1 to 4 are marked optimal.
1. **A protected hour can rest on a machine that the planner itself wouldn't start.** Take a running T, a stopped machine with a table from 600 to 2,000 kW, and 300 kW that asks for standby. The hour is protected, with a reserve of 700 and no exposure. Planned again without T, all 300 kW are shortfall. The same happens if the standby machine's minimum run would reach an hour that's too hot for its table. Should such a machine count?
2. **A worn machine can be given the whole load.** Take a running T, a running spare-only E that's 1 hour into a minimum run of 4, and five hours of 800 kW that ask for nothing. The plan stops the healthy T, and E carries all 800 kW for three hours, because it's cheaper. No hour is protected. The ticket says that E gets no work and stops straight away. If E's repair is booked for hour 1, there's no plan at all. These are NOTES.md's two open questions, though its "shares the load" doesn't suggest this much.
3. **One kilowatt below a table can cost hours of cooling.** A stopped T with a minimum run of 4 gets demands of 900, 900, 900 and 199 kW. It's never started, and all 2,899 kWh are shortfall. With 200 in the last hour, there's none. May a machine overcool, or cycle, to avoid that?
4. **A plan can leave the next one with no answer.** A stopped T with a minimum run of 4 is started for a plan of one hour of 900 kW. If the next plan begins with 100 kW, the call fails, with no plan for any machine or hour. README.md's extra hours help only if the forecast holds, and it warns only of a rest, not of a refusal.
5. **The default width can leave shortfall or exposure that could be avoided.** Of 400 smooth 36-hour requests for eight machines, with minimum times of 4 to 12 and much maintenance, five did better at width 65,536. All five asked for standby, and were marked not optimal. One had 543 kWh more shortfall than the wider search, and another 7,489 kWh more exposure.
6. **A stopped call frees the earlier plans on its heap.** Plan one request, then pass a demand of -1 with the same heap. Reading the first plan is now a use after free, and a further good request gets `chiller_HEAP_LOST`. That's how Stet's heaps work, but README.md doesn't say so, and the demo keeps three plans on one heap. A job that falls back on its last good plan needs a heap for each call.
