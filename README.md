# Chiller Lineup Planner
A library for C programs that chooses which of up to eight chillers carry a data center's heat load in each hour, and at what shares. It looks for the plan with the least shortfall, and then the least energy plus start costs. For each hour it itemizes power by machine, and says whether the plant would survive the loss of any one. The caller controls the plant.

## Build it and run the demo
```sh
stet release chiller.stet --lib c -o out
cc -O2 -Iout hosts/c/demo.c out/chiller_rt.c out/chiller_try.c out/libchiller.a -pthread -o out/demo
out/demo
```
The demo prints a summer day for four machines. out/chiller.h documents every field. `test/hosts.sh` runs the C tests.

## Call it
```c
#include <stdio.h>
#include "chiller.h"

int main(void) {
  // A point is {cooling in kW, power in W}, and a row is for one outdoor temperature in tenths
  // of a degree Celsius. A list is {data, size, 0}.
  chiller_Point cool[] = {{200, 30000}, {1000, 150000}}, hot[] = {{200, 50000}, {900, 190000}};
  chiller_Row rows[] = {{100, {cool, 2, 0}}, {400, {hot, 2, 0}}};
  chiller_Machine rested = {.rows = {rows, 2, 0}, .min_run_hours = 2, .min_rest_hours = 1,
                            .start_cost_wh = 20000, .is_running = false, .hours_in_state = 8};
  chiller_Machine machines[] = {rested, rested};
  chiller_Hour hours[] = {{.demand_kw = 800, .outdoor = 250}, {.demand_kw = 1900, .outdoor = 250}};

  chiller_Heap heap = {0};
  chiller_PlanOrProblem result;
  chiller_TryStatus status = chiller_try_plan(&heap, (chiller_MachineSlice){machines, 2},
    (chiller_HourSlice){hours, 2}, chiller_default_search_width, &result);

  bool has_plan = status == chiller_RETURNED && result.kind == chiller_PlanOrProblem_ok;
  for (size_t at = 0; has_plan && at < result.ok.hours.size; at++) {
    chiller_HourPlan hour = result.ok.hours.data[at];
    printf("%ld W, %ld kW short, %s\n", (long)hour.power_w, (long)hour.shortfall_kw,
           hour.is_protected ? "protected" : "unprotected");
  }

  chiller_free_heap(&heap);  // This frees the plan.
  return has_plan ? 0 : 1;
}
```
```text
145000 W, 0 kW short, protected
325000 W, 100 kW short, unprotected
```

- **A shortfall is part of a plan,** and not an error, so check `shortfall_kwh`.
- **A problem** comes back in place of a plan for more than eight machines, a malformed table or period, or a running machine that can't finish its minimum run. `chiller_describe` words it, as the demo shows.
- **A number out of range** stops the call, and `chiller_stopped()` says why. Loads go up to 1,000,000 kW, power to 1 GW, start costs to 1 GWh, times to 1,000,000 hours, and temperatures from -100 to 100 °C. Use `chiller_try_plan`, since the plain `chiller_plan` then aborts the process.
- **Tables** are interpolated in straight lines. Between two rows, a machine has only the loads that both cover. Beyond its first or last row it can't run.
- **Loads are evened** between any two running machines, as far as that takes no more power. Twins can still differ, where a hump in their curve or a watt of rounding makes that cheaper.
- **Reserve** is the capacity that's running or on standby, less the largest such machine's, less the demand. A machine isn't on standby while it rests, is in maintenance, is too near its maintenance for a minimum run, or is outside its table.
- **`is_optimal`** says that the search ruled out every better plan. If it's false, the plan still keeps rules 1 to 5, 7 and 8 of NOTES.md, but a larger `search_width` may find less energy or even less shortfall.
- **To plan on from any hour,** give each machine the running state and `hours_in_state` from its last assignment, and number its maintenance from the new hour 0.

A day for eight machines of 1 to 3 MW takes about 0.3 s and 15 MB. Time grows with the hours and with the kilowatts, to about 30 s and 250 MB for a day at a gigawatt.

## What's proved, checked and tested
**Proved** of every plan that's returned (src/rules.stet has the statements, except that those on even loads are in src/hourly.stet and src/evening.stet):
- In each hour, the loads plus the shortfall equal the demand. There's no shortfall while a running machine has room for more.
- Each running machine's load, and each capacity that's counted, is within its table's data for that hour's temperature. A stopped machine has no load and draws no power.
- No load could move from one running machine to another to narrow their gap, inside their curves and for no more power. That's by the planner's own reading of the tables, and it's only tested that a curve has the right power and all of its table's loads.
- Evening the loads always ends, keeps their total, keeps each inside its table, and never raises the power.
- An hour is marked protected exactly when it has no shortfall, and the capacity that's counted would cover the demand without any one machine. No capacity is counted for a machine that's in maintenance or hasn't finished its rest.
- An hour's power is the sum of its machines', and the plan's energy, shortfall and protected hours are the sums of its hours'.

**Checked on every call:** the lineups that the search chose respect the minimum running and resting times, maintenance, and the tables' temperatures and lowest loads. It's proved that no plan gets past those checks with such a rule broken. The search itself isn't proved, so a bug in it would stop the call.

**Only tested,** against a model that tries every schedule and every split for small plants, and by examples:
- A plan is found whenever one exists, and one that's marked optimal is the best.
- The interpolated power figures, the start costs, `running_kw` and `reserve_kw` are right.
- Every machine that could start is counted as a spare, and none is started or counted too near its maintenance.
- The same request gets the same plan.
- The C interface, including calls from several threads.

## Where things are
| File | What it does |
|-|-|
| chiller.stet | `plan`, which joins the steps below |
| src/problem.stet | Refuses a request that can't be planned |
| src/efficiency.stet, src/machine.stet | Tables, maintenance and minimum times |
| src/sharing.stet, src/lineups.stet | The best split of a load, and each lineup's price in an hour |
| src/evening.stet | Evens out a split, where that takes no more power |
| src/search.stet, src/bounds.stet | Chooses the lineups across the hours |
| src/hourly.stet | Itemizes an hour, and works out its reserve |
| src/proofs/, proofs/ | Lemmas, and the proofs that `stet prove` saved |
| hosts/c/ | The demo and the C tests |
