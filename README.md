# Chiller Lineup Planner
A library for C programs that chooses which of up to eight chillers carry a data center's heat load in each hour, and at what shares. It looks for the plan with the least shortfall, then the least exposure where protection was asked for, and then the least energy plus start costs. For each hour it itemizes power by machine, and says whether the plant would survive the loss of any one. The caller controls the plant.

## Build it and run the demo
```sh
stet release chiller.stet --lib c -o out
cc -O2 -Iout hosts/c/demo.c out/chiller_rt.c out/chiller_try.c out/libchiller.a -pthread -o out/demo
out/demo
```
The demo prints a summer day for four machines, and what each level of protection costs and gains on it. out/chiller.h documents every field. `test/hosts.sh` runs the C tests, and `slow/speed.sh` times the longest plans.

## Call it
```c
#include <stdio.h>
#include <stdlib.h>
#include "chiller.h"

// A stopped call frees everything on its heap, so each plan has a heap of its own. A heap can't be
// moved once it has been used, so pass this around by its address.
typedef struct { chiller_Heap heap; chiller_Plan plan; } KeptPlan;

static void free_plan(KeptPlan *kept) {
  if (kept != NULL) chiller_free_heap(&kept->heap);
  free(kept);
}

// Replaces *last with a new plan. If there isn't one, it returns false and leaves *last as it was.
static bool replan(KeptPlan **last, chiller_MachineSlice machines, chiller_HourSlice hours) {
  KeptPlan *next = calloc(1, sizeof *next);
  if (next == NULL) return false;

  chiller_PlanOrProblem result;
  chiller_TryStatus status =
    chiller_try_plan(&next->heap, machines, hours, chiller_default_search_width, &result);
  if (status != chiller_RETURNED || result.kind != chiller_PlanOrProblem_ok) {
    free_plan(next);
    return false;
  }

  next->plan = result.ok;
  free_plan(*last);
  *last = next;
  return true;
}

int main(void) {
  // A point is {cooling in kW, power in W}, and a row is for one outdoor temperature in tenths
  // of a degree Celsius. A list is {data, size, 0}.
  chiller_Point cool[] = {{200, 30000}, {1000, 150000}}, hot[] = {{200, 50000}, {900, 190000}};
  chiller_Row rows[] = {{100, {cool, 2, 0}}, {400, {hot, 2, 0}}};
  chiller_Machine rested = {.rows = {rows, 2, 0}, .min_run_hours = 2, .min_rest_hours = 1,
                            .start_cost_wh = 20000, .is_running = false, .hours_in_state = 8};
  chiller_Machine machines[] = {rested, rested};
  chiller_Hour hours[] = {{.demand_kw = 800, .outdoor = 250}, {.demand_kw = 1900, .outdoor = 250}};

  KeptPlan *last = NULL;
  if (!replan(&last, (chiller_MachineSlice){machines, 2}, (chiller_HourSlice){hours, 2})) return 1;

  hours[0].demand_kw = -1;  // A bad reading stops the next call.
  if (!replan(&last, (chiller_MachineSlice){machines, 2}, (chiller_HourSlice){hours, 2})) {
    puts("Keeping the last good plan.");
  }

  for (size_t at = 0; at < last->plan.hours.size; at++) {
    chiller_HourPlan hour = last->plan.hours.data[at];
    printf("%ld W, %ld kW short, %s\n", (long)hour.power_w, (long)hour.shortfall_kw,
           hour.is_protected ? "protected" : "unprotected");
  }

  free_plan(last);
  return 0;
}
```
```text
Keeping the last good plan.
145000 W, 0 kW short, protected
325000 W, 100 kW short, unprotected
```

- **A shortfall is part of a plan,** and not an error, so check `shortfall_kwh`.
- **A problem** comes back in place of a plan for more than eight machines, a malformed table or period, or a running machine that can't finish its minimum run. `chiller_describe` words it, as the demo shows.
- **A number out of range,** an unknown level of protection, or a `bool` that's neither 0 nor 1, stops the call, and `chiller_stopped()` says why. Loads go up to 1,000,000 kW, power to 1 GW, start costs to 1 GWh, minimum times to 1,000,000 hours, `hours_in_state` to 1,000,001, and temperatures from -100 to 100 °C. Use `chiller_try_plan`, since the plain `chiller_plan` then aborts the process.
- **A stopped call destroys every plan on its heap,** including earlier ones, and so does one that runs out of memory. Reading such a plan reads freed memory, and later calls on that heap give `chiller_HEAP_LOST`. So give each call a new, zeroed heap, and free the last good plan's only once you have the next, as `replan` does. Free a plan by freeing its heap: `chiller_drop_Plan` is only for one from the plain `chiller_plan`.
- **Tables** are interpolated in straight lines, and rounded up as NOTES.md says. Between two rows, a machine has only the loads that both cover. Beyond its first or last row it can't run.
- **Loads are evened** between any two running machines, as far as that takes no more power. Twins can still differ, where a hump in their curve or a watt of rounding makes that cheaper.
- **Reserve** is the capacity that's running or on standby, less the largest such machine's, less the demand. A machine isn't on standby while it rests, is in maintenance, is too near its maintenance for a minimum run, or is outside its table.
- **`is_optimal`** says that the search ruled out every better plan. If it's false, the plan still keeps the rules in NOTES.md, but a better one may exist. **If such a plan has shortfall or exposure, retry with a larger `search_width`,** such as 65,536. "What can still be missed" and "Time and memory" say what that may gain and cost. No width removes the exposure that's a plant gap, or starts a machine that's spare only.
- **Pass extra hours** beyond those that you'll use: at least the largest sum of one machine's `min_run_hours` and `min_rest_hours`. A plan doesn't guard the hours after its end, so it may start or stop a machine whose run and rest leave the next plan short or exposed. **No number of extra hours is a guarantee,** even with a perfect forecast, since one machine's rest can put off another's.
- **To plan on from any hour,** give each machine the running state and `hours_in_state` from its last assignment, and number its maintenance from the new hour 0.

## Ask for protection
Set each hour's `.protection` to say which machines have to cover its demand after the loss of any one.

| Level | The machines that count |
|-|-|
| `chiller_Protection_not_asked`, which is zero | Nothing is asked |
| `chiller_Protection_standby` | Those that are running or on standby |
| `chiller_Protection_running` | The running machines alone |

The planner will then keep a machine running, start one early, or stop one early enough to be rested, even in hours that ask for nothing. It never gives up cooling for that. Where a level can't be met, the plan comes as near as it can, so check `exposure_kwh`.

| An hour's figure | What it is | The plan's totals |
|-|-|-|
| `running_reserve_kw` | The running machines' capacity, less the largest of them, less the demand. It's given at every level | |
| `exposure_kw` | How far the reserve that was asked for is below zero, or the hour's shortfall if that's larger | `exposure_kwh`, `exposed_hours` |
| `plant_gap_kw` | How far the reserve would be below zero even with every machine that's neither in maintenance nor outside its table. No lineup can help: move maintenance, or add capacity | `plant_gap_kwh` |

Exposure and plant gap are 0 in an hour that asks for nothing. `reserve_kw`, `is_protected` and `protected_hours` count the machines on standby, whatever was asked.

A caller that sets no level only has to be recompiled. If it writes an hour as `{800, 250}`, `-Wextra` warns of the new field, so name the fields as the example does.

## Keep a machine as a spare only
Set a machine's `.is_spare_only = true` if it's fit for emergencies and nothing else, such as one with a worn bearing that's waiting for parts. The mark holds for the whole plan, and any number of machines may have it. Left at zero, it changes nothing.

| | Spare only | In maintenance |
|-|-|-|
| Use it when | The operators could start it if another machine were lost | It couldn't be started at all |
| The plan starts it | Never | Not in those hours |
| It counts in `reserve_kw`, and at the standby level | When it's on standby | No |
| The plant gap counts its capacity | Yes | No |

A machine can have both, so give a spare a maintenance period for the hours of its repair.

- **Starting it is the operators' decision.** The plan leaves shortfall or exposure sooner than start it, so an hour can have a shortfall and a positive reserve. That hour isn't marked protected. To plan with the machine working, clear its mark.
- **If it's running as the plan begins,** it's stopped in hour 0, and rests before it's on standby.
- **If it's still in its minimum run,** it finishes that first, and shares the load as any running machine does. To have it stopped at once, pass it with a `min_run_hours` no greater than its `hours_in_state`. That shorter run is then also what's used to say when its maintenance is due.
- **A stopped spare doesn't count at the running level.** The exposure that this leaves isn't plant gap.

The mark is the last field of `chiller_Machine`, so a caller that marks nothing only has to be recompiled. One that fills in a machine field by field has to zero it first, and one that lists the fields without their names gets a warning from `-Wextra`.

## What can still be missed
A plan that's marked optimal misses nothing. One that isn't may have missed any of these, and no practical width is enough for every request.

- **Cooling.** If the search may have dropped a plan with less shortfall, it searches again for cooling alone. That finds, for instance, that running fewer machines before a dip in demand leaves more of them rested after it. It needs a width of at least 256, and can still miss when eight machines with long minimum times meet deep dips. Of 400 such drawn requests, 3 are known to have avoidable shortfall at the default width, the worst of them 1,223 kWh.
- **Protection.** There's no such second search for exposure, so a dip can leave thousands of kWh of it that a wider search avoids.
- **Energy.** A plan from the second search may start machines earlier than it has to. On drawn days, wider searches saved up to 2.5%.

## Time and memory
A day for eight machines of 1 to 3 MW takes up to about 0.3 s and 15 MB. Time grows with the hours, the kilowatts and the points in a row. It's about 4 s for a day with 100 points in each row, 30 to 50 s and 250 MB for a day at a gigawatt, and up to a minute and 450 MB for a year, or 550 MB if a minimum time is longer than a day.

Protection usually adds little, but more often makes the search use its whole width. Of 1,200 drawn ordinary days, none took a second. At the default width, about one in nine wasn't marked optimal at standby, and one in forty at running.

The figures below are for eight machines, on a processor that plans an ordinary day in 0.07 s and a year in 25 s.

| At the default width | Time |
|-|-|
| A machine is held on or off for the whole plan | About what it takes without |
| A machine with a minimum time of weeks is free to start or stop, which can fill the width | About 1 s for each day |
| Every minimum time is 24 hours, or a week | 1 to 2 s for each day |
| Deep dips with long minimum times, which need the search for cooling | 1 to 7 s for each day |

A search stops widening once its plan is optimal, so more width then costs nothing. Until then, time grows about in step with the width: four times the width takes two to four times as long. These are single days that fill it.

| Width | A smooth day, with standby and maintenance | Eight near twins, with one dip | The slowest of 400 drawn with dips |
|-|-|-|-|
| 4,096 | 0.4 s, 10 MB | 0.9 s, 40 MB | 7 s, 110 MB |
| 16,384 | 1.2 s, 30 MB | 2.2 s, 70 MB | 21 s, 290 MB |
| 65,536 | 4 s, 120 MB | 8 s, 160 MB | 66 s, 690 MB |
| 262,144 | 17 s, 270 MB | 18 s, 500 MB, and optimal | 124 s, 1.3 GB |

## What's proved, checked and tested
The claims are on `plan` in chiller.stet and `asking_costs_no_cooling` in src/proofs/chiller.stet, and hold for requests of any size. They're written in the terms of src/rules.stet and src/table_rules.stet, which call none of the planner's code.

**Proved** of every request:
- It gets a plan unless it has more than eight machines, a malformed table or period, or a run that has begun and can't be finished. That last is refused only where the rules allow no plan at all.
- A refusal is true: the machine that it names has that flaw in that row or period, or has to run in that hour and meets that obstacle.
- At any width, its plan has no more shortfall than the same request gets at that width with nothing asked.
- The call ends, and no slip in the planner can stop it, apart from the limits below.

**Proved** of every plan that's returned:
- In each hour, the loads plus the shortfall equal the demand. There's no shortfall while a running machine has room for more.
- Minimum running and resting times are respected, including those that began before the plan.
- A spare-only machine is never started. It runs only to finish the minimum run that it was in as the plan began, and until then may carry any load in its table.
- No machine runs in its maintenance. None is started, or on standby, if a minimum run would meet it.
- Each running machine's load is within its table's data for that hour's temperature. Its power is exactly what the table gives, rounded as NOTES.md says, and so never beyond the table's lowest and highest figures. A stopped machine has no load and draws no power.
- No other loads on an hour's running machines would leave less shortfall, or the same for less power. So evening the loads costs no watt.
- No load could move from one running machine to another to narrow their gap, inside their tables, for no more than the power that's reported.
- Each stopped machine has the right status, whether or not it's marked spare only. It's on standby exactly when it has rested, its table covers that hour's weather, and it has time for a minimum run before any maintenance.
- Machines that are running or on standby count for their whole capacity in that weather, and the others for nothing.
- `running_kw`, `available_kw` and `reserve_kw` follow from those capacities. An hour is marked protected exactly when it has no shortfall, and those capacities would cover the demand without any one machine.
- Each hour's running reserve, exposure and plant gap are as the table above says. An hour that asks for protection has no exposure exactly when its demand is met, and the capacity of the machines that count would cover it without any one of them.
- Each start is charged its machine's start cost, and nothing else is. An hour's power is the sum of its machines', and the plan's totals are the sums of its hours'.
- If it's marked optimal, no plan that the rules and the spare-only marks allow is better, comparing first by shortfall, then by true exposure, then by energy plus start costs, and then by the number of starts.
- It's marked optimal if `search_width` is `INT64_MAX`, or is wide enough for the plant. To find that width, add each machine's `min_run_hours` and `min_rest_hours`, taking 0 as 1, and multiply those sums together. So whatever is asked or marked, the default of 4,096 is enough for a plant of eight machines whose minimum times are an hour, six with 2 hours, four with 4 or three with 8.

**Where the proofs stop:**
- Reserves, protection and exposure are proved of capacity alone. They count a machine on standby even if the demand is below its lowest load, or its minimum run would reach weather outside its table. The planner wouldn't start such a machine, so a new plan after a loss can have shortfall in an hour that was protected.
- A plan that's marked optimal can have shortfall while a machine is on standby. The rules forbid a start if any hour of the minimum run, within the plan, has a demand below the machine's table or weather outside it.
- The proofs don't limit time or memory, and a very wide search can need too much of either.
- A total that doesn't fit in 64 bits stops the call. That would take over 500 million hours, a figure that's worked out by hand and not proved.
- They don't say that a search ends up optimal if it's narrower than the width that's given above, or how good its choice of lineups is when it doesn't. Such a plan can have shortfall or exposure that a wider search would avoid.

**Checked on every call:** the ranges of the numbers that C passes in. The search's lineups are also checked again as each hour is itemized, though it's proved that they pass.

**Only tested:**
- The default width is enough for some ordinary days with eight large machines, and on those a width of 1 meets the demand and comes within 1% of the best.
- The search sees a forced stop coming, and stops or starts the machine early enough to meet the demand. That's tested at a width of 1 where only one machine has minimum times, and at the default width on a day for eight.
- On those ordinary days, either level leaves no exposure beyond the plant gap. A search of width 1 sees that a rest or a forced stop will take away a spare, on three small plants, one of which has a spare-only machine.
- On a day for eight machines with one dip in demand, the default width leaves the least shortfall. On 16 drawn days like it, it leaves no more than six plain schedules do.
- A machine that's held as the plan begins, or is out between two periods, doesn't slow the search. A smooth day at a width of 65,536 takes seconds.
- The extra hours that are asked for are enough for small plants in which only one machine has minimum times, and one hour of maintenance.
- How `chiller_describe` words a problem.
- The same request gets the same plan.
- The C interface, including calls from several threads, and the example above, which keeps its last good plan through stopped and refused calls.

As a check on the statements themselves, tests/model.tests has a separate reading of the rules. It tries every schedule and every split for small plants, with tables that need rounding.

## Where things are
| File | What it does |
|-|-|
| chiller.stet | `plan`, which joins the steps below |
| src/problem.stet | Refuses a request that can't be planned |
| src/efficiency.stet, src/machine.stet | Tables, maintenance, minimum times and the spare-only mark |
| src/sharing.stet, src/lineups.stet | The best split of a load, and each lineup's price in an hour |
| src/protection.stet | The levels of protection, and the exposure that goes into a lineup's price |
| src/evening.stet | Evens out a split, where that takes no more power |
| src/settled.stet | Writes into the prices what no choice of lineups can change |
| src/search.stet, src/peers.stet | Chooses the lineups across the hours |
| src/bounds.stet, src/stretches.stet | The least that the rest of a plan could cost |
| src/outages.stet | The hours that a machine is sure to miss around a forced stop |
| src/hourly.stet | Itemizes an hour, and works out its reserves and exposure |
| src/rules.stet, src/table_rules.stet | The rules, as statements for the claims |
| src/splits.stet, src/schedules.stet, src/plans.stet | The terms that the proofs use on the way there |
| src/proofs/, proofs/ | Lemmas, and the proofs that `stet prove` saved |
| hosts/c/ | The demo and the C tests |
