# Chiller Lineup Planner
This is a library for C programs. It chooses which of up to eight chillers should carry a data center's heat load in each hour, and how they should share it. You give it each machine's efficiency table, minimum running and resting times, start cost and maintenance, and a forecast of the demand and the weather. It returns each machine's load and power in each hour, and says whether the plant would survive the loss of any one machine. It only plans, and your program controls the plant.

It looks first for the least *shortfall*, which is demand that isn't met. It then looks for the least *exposure*, which is protection that you asked for and didn't get, and then for the least energy plus start costs. NOTES.md has the rules that every plan keeps.

## Plan a day
This program plans a day for two machines. Save it as example.c in this folder.

```c
#include <stdio.h>
#include <stdlib.h>
#include "chiller.h"

// A stopped call frees everything on its heap, so each plan has a heap of its own. A heap can't be
// moved once it has been used, so pass this around by its address.
typedef struct { chiller_Heap heap; chiller_Plan plan; } KeptPlan;

static void free_plan(KeptPlan *kept) {
  if (kept != NULL) chiller_free_heap(&kept->heap);
  free(kept);
}

// Replaces *last with a new plan. If there isn't one, it returns false and leaves *last as it was.
static bool replan(KeptPlan **last, chiller_MachineSlice machines, chiller_HourSlice hours) {
  KeptPlan *next = calloc(1, sizeof *next);
  if (next == NULL) return false;

  chiller_PlanOrProblem result;
  chiller_TryStatus status =
    chiller_try_plan(&next->heap, machines, hours, chiller_default_search_width, &result);
  if (status != chiller_RETURNED || result.kind != chiller_PlanOrProblem_ok) {
    free_plan(next);
    return false;
  }

  next->plan = result.ok;
  free_plan(*last);
  *last = next;
  return true;
}

int main(void) {
  // A point is {cooling in kW, power in W}, and a row is for one outdoor temperature in tenths
  // of a degree Celsius. A list is {data, size, 0}.
  chiller_Point cool[] = {{200, 30000}, {1000, 150000}}, hot[] = {{200, 50000}, {900, 190000}};
  chiller_Row rows[] = {{0, {cool, 2, 0}}, {500, {hot, 2, 0}}};
  chiller_Machine rested = {.rows = {rows, 2, 0}, .min_run_hours = 2, .min_rest_hours = 1,
                            .start_cost_wh = 20000, .is_running = false, .hours_in_state = 8};
  chiller_Machine machines[] = {rested, rested};

  // The forecast peaks at noon. It has three extra hours, for a minimum run and a rest.
  chiller_Hour hours[24 + 3];
  for (int at = 0; at < 24 + 3; at++) {
    int rise = 12 - abs(at % 24 - 12);
    hours[at] = (chiller_Hour){.demand_kw = 460 + 120 * rise, .outdoor = 180 + 10 * rise};
  }

  chiller_MachineSlice plant = {machines, 2};
  chiller_HourSlice forecast = {hours, 24 + 3};
  KeptPlan *last = NULL;
  if (!replan(&last, plant, forecast)) return 1;

  hours[0].demand_kw = -1;  // A bad reading stops the next call.
  if (!replan(&last, plant, forecast)) puts("Keeping the last good plan.");

  for (int at = 0; at < 24; at += 4) {
    chiller_HourPlan hour = last->plan.hours.data[at];
    const chiller_Assignment *each = hour.assignments.data;
    printf("%02d:00 %3ld + %3ld kW for %6ld W, %3ld kW short, %s\n", at, (long)each[0].load_kw,
           (long)each[1].load_kw, (long)hour.power_w, (long)hour.shortfall_kw,
           hour.is_protected ? "protected" : "unprotected");
  }

  puts(last->plan.is_optimal ? "No plan is better." : "A wider search might do better.");
  free_plan(last);
  return 0;
}
```

These commands build the library, and then build and run the program.

```sh
stet release chiller.stet --lib c -o out
cc -O2 -Iout example.c out/chiller_rt.c out/chiller_try.c out/libchiller.a -pthread -o out/example
out/example
```

It prints every fourth hour.

```text
Keeping the last good plan.
00:00 460 +   0 kW for  80880 W,   0 kW short, protected
04:00 470 + 470 kW for 170480 W,   0 kW short, unprotected
08:00 710 + 710 kW for 260320 W,   0 kW short, unprotected
12:00 900 + 900 kW for 336000 W, 100 kW short, unprotected
16:00 710 + 710 kW for 260320 W,   0 kW short, unprotected
20:00 470 + 470 kW for 170480 W,   0 kW short, unprotected
No plan is better.
```

The header out/chiller.h documents every field. For a larger example, build hosts/c/demo.c in the same way. It prints a summer day for four machines, and what each level of protection costs and gains.

### Fill in the request
- **Zero each machine and each hour before you fill it in field by field,** or name its fields in an initializer, as the example does. Otherwise a leftover byte can silently mark a machine as spare only or ask for protection, or can stop the call.
- **Give each table rows beyond any weather that you expect.** A machine can't run beyond its first or last row. Even one such hour costs cooling in the hours around it, since the machine has to stop and then rest. Tables are read along straight lines, and rounded up as NOTES.md says. Between two rows, a machine has only the loads that both cover.
- **Pass extra hours** beyond those that you'll use, at least as many as the largest sum of one machine's `min_run_hours` and `min_rest_hours`. A plan doesn't guard the hours after its end, so it may start or stop a machine whose run and rest leave the next plan short or exposed. **No number of extra hours is a guarantee,** even with a perfect forecast, since one machine's rest can put off another's.
- **To plan on from any hour,** give each machine the running state and `hours_in_state` from its last assignment, and number its maintenance from the new hour 0.
- **A start near a plan's end can get the next plan refused,** if the forecast changes. The machine is still in its minimum run, so if the demand is now too low for it, or the weather is outside its table, there's no plan for any machine.

### Read the plan
- **A shortfall is part of a plan,** and not an error, so check `shortfall_kwh`. The plan's totals include any extra hours.
- **The reserve** is the capacity that's running or on standby, less the largest such machine's, less the demand. A stopped machine is on standby unless it's resting, in maintenance, too near its maintenance for a minimum run, or outside its table.
- **Loads are evened** between any two running machines, as far as that takes no more power. Twins can still differ, where a hump in their curve or a watt of rounding makes that cheaper.
- **`is_optimal` says that the search ruled out every better plan.** If it's false, the plan still keeps the rules, but a better one may exist. **If such a plan has shortfall or exposure, retry with a larger `search_width`,** such as 65,536. "The width of the search" and "Time and memory" say what that may gain and cost.

### Handle a call that gives no plan
- **A request is refused** if it has more than eight machines, a malformed table or period, or a running machine that can't finish its minimum run. You then get a problem in place of a plan, and `chiller_describe` puts it in words, as the demo shows.
- **A call is stopped** by a number that's out of range, an unknown level of protection, or a `bool` that's neither 0 nor 1. Use `chiller_try_plan`, which then returns `chiller_PANICKED`, since the plain `chiller_plan` aborts the process. `chiller_stopped()` names the range for a bad number, but doesn't say what was wrong for a bad level or `bool`.
- **The ranges are wide.** Loads go up to 1,000,000 kW, power to 1 GW, start costs to 1 GWh, minimum times to 1,000,000 hours and `hours_in_state` to 1,000,001. Temperatures go from -100 to 100 °C.
- **A stopped call destroys every plan on its heap,** including earlier ones, and so does a call that runs out of memory. Reading such a plan reads freed memory, and later calls on that heap give `chiller_HEAP_LOST`. So give each call a new, zeroed heap, and free the last good plan's only once you have the next, as `replan` does.
- **Free a plan by freeing its heap,** and zero a freed heap before you use it again. `chiller_drop_Plan` is only for a plan from the plain `chiller_plan`.

## Ask for protection
Set each hour's `.protection` to say which machines have to cover its demand after the loss of any one.

| Level | The machines that count |
|-|-|
| `chiller_Protection_not_asked`, which is zero | Nothing is asked |
| `chiller_Protection_standby` | Those that are running or on standby |
| `chiller_Protection_running` | The running machines alone |

The planner will then spend any amount of energy to keep a machine running, start one early, or stop one early enough to be rested, even in hours that ask for nothing. It never gives up cooling for that. Where a level can't be met, the plan comes as near as it can, so check `exposure_kwh`. Each hour has these figures.

- **`running_reserve_kw`** is the running machines' capacity, less the largest of them, less the demand. It's given at every level.
- **`exposure_kw`** is how far the reserve that was asked for is below zero, or the hour's shortfall if that's larger. The plan adds it up as `exposure_kwh`, and counts the hours that have any as `exposed_hours`.
- **`plant_gap_kw`** is how far the reserve would be below zero even with every machine that's neither in maintenance nor outside its table. No lineup or width can help with that, so move maintenance or add capacity. The plan adds it up as `plant_gap_kwh`.

Exposure and plant gap are 0 in an hour that asks for nothing. `reserve_kw`, `is_protected` and `protected_hours` count the machines on standby, whatever was asked.

## Keep a machine for emergencies
Set a machine's `.is_spare_only` if it's fit for emergencies and nothing else, such as one with a worn bearing that's waiting for parts. The mark holds for the whole plan, and any number of machines may have it. A machine can be both marked and in maintenance, so give it a period for the hours of its repair.

| | Spare only | In maintenance |
|-|-|-|
| Use it when | The operators could start it if another machine were lost | It couldn't be started at all |
| The plan starts it | Never | Not in those hours |
| It counts in `reserve_kw`, and at the standby level | When it's on standby | No |
| The plant gap counts its capacity | Yes | No |

- **Starting it is the operators' decision.** At any width, the plan leaves shortfall or exposure sooner than start it, so an hour can have a shortfall and a positive reserve. That hour isn't marked protected. To plan with the machine working, clear its mark.
- **If it's running as the plan begins,** it's stopped in hour 0, and rests before it's on standby.
- **If it's still in its minimum run,** it finishes that first, and may carry any load in its table until then, even the whole demand. To have it stopped at once, pass it with a `min_run_hours` no greater than its `hours_in_state`. That shorter run is then also what's used to say when its maintenance is due.
- **Once it's stopped, it doesn't count at the running level.** The exposure that this leaves isn't plant gap.

## The width of the search
The search builds plans an hour at a time, and `search_width` is how many it keeps in each hour. The default is 4,096. A plan that's marked optimal misses nothing. One that isn't may have missed any of these, and no practical width is enough for every request.

- **It may have missed cooling.** At a width of 256 or more, a search that may have dropped a plan with less shortfall is followed by one for cooling alone. That finds, for instance, that running fewer machines before a dip in demand leaves more of them rested after it. It can still miss when eight machines with long minimum times meet deep dips. Of 400 such drawn requests, 3 are known to have avoidable shortfall at the default width, the worst of them 1,223 kWh.
- **It may have missed protection.** There's no such search for exposure, so a dip can leave thousands of kWh of it that a wider search avoids. Of 1,200 drawn ordinary days at the default width, about one in nine wasn't marked optimal at standby, and one in forty at running.
- **It may use more energy than it needs.** A plan from the search for cooling may start machines earlier than it has to. On drawn days, wider searches saved up to 2.5%.

## Time and memory
Time grows with the hours, the kilowatts and the points in a row. These figures are for eight machines of 1 to 3 MW at the default width, unless they say otherwise. Take them as rough, since a faster processor has needed under half the time.

| The request | Time | Memory |
|-|-|-|
| An ordinary day | 0.07 s | Up to 15 MB |
| An ordinary day that asks for protection | Usually about the same, and under 1 s | |
| An ordinary year | 25 s | 450 MB, and 100 more if a minimum time is over a day |
| A day with 100 points in each row | Up to 4 s | |
| A day at a gigawatt | Up to 50 s, or minutes with 100 points in each row | Up to 250 MB |
| A machine is held on or off for the whole plan | About what it takes without | |
| A machine with a minimum time of weeks is free to start or stop | About 1 s for each day | |
| Every minimum time is 24 hours, or a week | 1 to 2 s for each day | |
| Long minimum times meet deep dips in demand | 1 to 7 s for each day | |

A search stops widening once its plan is optimal, so more width then costs nothing. Until then, four times the width takes two to four times as long. These are single days that fill the width.

| Width | A smooth day, with standby and maintenance | Eight near twins, with one dip | The slowest of 400 drawn with dips |
|-|-|-|-|
| 4,096 | 0.4 s, 10 MB | 0.9 s, 40 MB | 7 s, 110 MB |
| 16,384 | 1.2 s, 30 MB | 2.2 s, 70 MB | 21 s, 290 MB |
| 65,536 | 4 s, 120 MB | 8 s, 160 MB | 66 s, 690 MB |
| 262,144 | 17 s, 270 MB | 18 s, 500 MB, and optimal | 124 s, 1.3 GB |

## What's proved, and what's only tested
The claims are on `plan` in chiller.stet and `asking_costs_no_cooling` in src/proofs/chiller.stet, and hold for requests of any size. They're written in the terms of src/rules.stet and src/table_rules.stet, which call none of the planner's code.

### Proved of every request
- It gets a plan unless it has more than eight machines, a malformed table or period, or a run that has begun and can't be finished. That last is refused only where the rules allow no plan at all.
- A refusal is true: the machine that it names has that flaw in that row or period, or has to run in that hour and meets that obstacle.
- At any width, its plan has no more shortfall than the same request gets at that width with nothing asked.
- The call ends, and no slip in the planner can stop it, apart from the limits below.

### Proved of every plan
- In each hour, the loads plus the shortfall equal the demand. There's no shortfall while a running machine has room for more.
- Minimum running and resting times are respected, including those that began before the plan.
- A spare-only machine is never started. It runs only to finish the minimum run that it was in as the plan began, and until then may carry any load in its table.
- No machine runs in its maintenance. None is started, or on standby, if a minimum run would meet it.
- Each running machine's load is within its table's data for that hour's temperature. Its power is exactly what the table gives, rounded as NOTES.md says, and so never beyond the table's lowest and highest figures. A stopped machine has no load and draws no power.
- No other loads on an hour's running machines would leave less shortfall, or the same for less power. So evening the loads costs no watt.
- No load could move from one running machine to another to narrow their gap, inside their tables, for no more than the power that's reported.
- Each stopped machine has the right status, whether or not it's marked spare only. It's on standby exactly when it has rested, its table covers that hour's weather, and it has time for a minimum run before any maintenance.
- Machines that are running or on standby count for their whole capacity in that weather, and the others for nothing.
- `running_kw`, `available_kw` and `reserve_kw` follow from those capacities. An hour is marked protected exactly when it has no shortfall, and those capacities would cover the demand without any one machine.
- Each hour's running reserve, exposure and plant gap are as "Ask for protection" says. An hour that asks for protection has no exposure exactly when its demand is met, and the capacity of the machines that count would cover it without any one of them.
- Each start is charged its machine's start cost, and nothing else is. An hour's power is the sum of its machines', and the plan's totals are the sums of its hours'.
- If it's marked optimal, no plan that the rules and the spare-only marks allow is better, comparing first by shortfall, then by true exposure, then by energy plus start costs, and then by the number of starts.
- It's marked optimal if `search_width` is `INT64_MAX`, or is wide enough for the plant. To find that width, add each machine's `min_run_hours` and `min_rest_hours`, taking 0 as 1, and multiply those sums together. So whatever is asked or marked, the default of 4,096 is enough for a plant of eight machines whose minimum times are an hour, six with 2 hours, four with 4 or three with 8.

### Where the proofs stop
- Reserves, protection and exposure are proved of capacity alone. They count a machine on standby even if the demand is below its lowest load, or its minimum run would reach weather outside its table. The planner wouldn't start such a machine, so a new plan after a loss can have shortfall in an hour that was protected.
- A plan that's marked optimal can have shortfall while a machine is on standby. The rules forbid a start if any hour of the minimum run, within the plan, has a demand below the machine's table or weather outside it.
- The proofs don't limit time or memory, and a very wide search can need too much of either.
- A total that doesn't fit in 64 bits stops the call. That would take over 500 million hours, a figure that's worked out by hand and not proved.
- The proofs don't say that a search ends up optimal if it's narrower than the width that's given above, or how good its choice of lineups is when it doesn't. Such a plan can have shortfall or exposure that a wider search would avoid.

### Checked on every call
The numbers, levels and `bool`s that C passes in are checked against their ranges. The search's lineups are also checked again as each hour is itemized, though it's proved that they pass.

### Only tested
- The default width is enough for some ordinary days with eight large machines. On those, a width of 1 meets the demand, and comes within 1% of the least energy plus start costs.
- The search sees a forced stop coming, and stops or starts the machine early enough to meet the demand. That's tested at a width of 1 where only one machine has minimum times, and at the default width on a day for eight.
- On those ordinary days, either level leaves no exposure beyond the plant gap. A search of width 1 sees that a rest or a forced stop will take a machine off standby, on three small plants, one of which has a spare-only machine.
- On a day for eight machines with one dip in demand, the default width leaves the least shortfall. On 16 drawn days like it, it leaves no more than six plain schedules do.
- A machine that's held as the plan begins, or is out between two periods, doesn't slow the search. A smooth day at a width of 65,536 takes seconds.
- The extra hours that are advised above are enough for small plants in which only one machine has minimum times, and one hour of maintenance.
- `chiller_describe` gives the right words for each problem.
- The same request gets the same plan.
- The C interface passes requests and plans intact, even from several threads. The example above prints what's shown, and keeps its last good plan through stopped and refused calls.

As a check on the claims themselves, tests/model.tests has a separate reading of the rules. It tries every schedule and every split for small plants, with tables that need rounding.

## Work on the library
`stet prove --thorough` proves the claims, and `stet test --thorough --scripts` runs all the tests, including those in C. `slow/speed.sh` times the longest plans. Start reading at `find_plan` in chiller.stet, which says which searches a request gets.

| File | What it does |
|-|-|
| chiller.stet | Has `plan`, which joins the steps below |
| src/problem.stet | Refuses a request that can't be planned |
| src/efficiency.stet, src/machine.stet | Describe tables, maintenance, minimum times and the spare-only mark |
| src/sharing.stet, src/lineups.stet | Find the best split of a load, and each lineup's price in an hour |
| src/protection.stet | Has the levels of protection, and works out a lineup's exposure |
| src/evening.stet | Evens out a split, where that takes no more power |
| src/terms.stet | Gathers the prices that a search goes by |
| src/settled.stet | Writes into the prices what no choice of lineups can change |
| src/search.stet, src/peers.stet | Choose the lineups across the hours |
| src/cooling.stet | Searches again, for cooling alone |
| src/bounds.stet, src/stretches.stet | Work out the least that the rest of a plan could cost |
| src/outages.stet | Finds the hours that a machine is sure to miss around a forced stop |
| src/hourly.stet | Itemizes an hour, and works out its reserves and exposure |
| src/rules.stet, src/table_rules.stet | State the rules for the claims |
| src/splits.stet, src/schedules.stet, src/plans.stet | Define what the proofs use on the way there |
| src/proofs/, proofs/ | Hold the lemmas, and the proofs that `stet prove` saved |
| tests/ | Tests whole plans, with the helpers in helpers.tests, drawn.tests and src/samples.tests |
| hosts/c/ | Has the demo and the C tests |
