// Tests that a job can fall back on its last good plan when a call fails.
#include <stdio.h>
#include <stdlib.h>
#include "chiller.h"

#define EXPECT(condition) expect(condition, #condition, __LINE__)

static void expect(bool is_true, const char *what, int line) {
  if (is_true) return;
  printf("FAILED at line %d: %s\n", line, what);
  exit(1);
}

static chiller_Point points[] = {{200, 40000}, {1000, 120000}};
static chiller_Row rows[] = {{250, {points, 2, 0}}};
static const chiller_Machine running = {
  .rows = {rows, 1, 0}, .min_run_hours = 1, .min_rest_hours = 3, .start_cost_wh = 5000,
  .is_running = true, .hours_in_state = 10};

// It keeps its plans on one heap, as the demo does.
static chiller_Heap heap;

static bool plan_hour(int64_t demand_kw, chiller_Plan *plan) {
  chiller_Hour hour = {.demand_kw = demand_kw, .outdoor = 250};
  chiller_PlanOrProblem result;
  chiller_TryStatus status = chiller_try_plan(
    &heap, (chiller_MachineSlice){&running, 1}, (chiller_HourSlice){&hour, 1}, chiller_default_search_width, &result);
  if (status != chiller_RETURNED || result.kind != chiller_PlanOrProblem_ok) return false;
  *plan = result.ok;
  return true;
}

int main(void) {
  chiller_Plan plan;
  EXPECT(plan_hour(800, &plan));
  EXPECT(!plan_hour(-1, &plan));
  EXPECT(plan.hours.data[0].power_w == 100000);
  EXPECT(plan_hour(800, &plan) && plan.hours.data[0].power_w == 100000);
  chiller_free_heap(&heap);
  puts("The job's tests passed.");
}
