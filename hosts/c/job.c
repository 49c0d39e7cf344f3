// Tests that a job can fall back on its last good plan when a call fails. It uses the functions in
// README.md's example, which test/hosts.sh copies to example.c.
#define main example_main
#include "example.c"
#undef main

#include "testing.h"

static bool plan_hour(KeptPlan **last, chiller_Machine machine, int64_t demand_kw) {
  chiller_Hour hour = {.demand_kw = demand_kw, .outdoor = 250};
  return replan(last, (chiller_MachineSlice){&machine, 1}, (chiller_HourSlice){&hour, 1});
}

static void test_a_plan_outlives_a_stopped_call(void) {
  KeptPlan *last = NULL;
  EXPECT(plan_hour(&last, running_machine(), 800));
  EXPECT(!plan_hour(&last, running_machine(), -1));
  EXPECT(last->plan.hours.data[0].power_w == 100000);
  EXPECT(plan_hour(&last, running_machine(), 800) && last->plan.hours.data[0].power_w == 100000);
  free_plan(last);
}

// Each of four calls is good, stopped or refused.
static void test_any_order_of_calls_keeps_the_last_good_plan(void) {
  for (int order = 0; order < 3 * 3 * 3 * 3; order++) {
    KeptPlan *last = NULL;
    int64_t last_kw = 0;
    for (int call = 0, rest = order; call < 4; call++, rest /= 3) {
      bool is_good = rest % 3 == 0, is_stopped = rest % 3 == 1;
      chiller_Machine machine = is_good || is_stopped ? running_machine() : (chiller_Machine){0};
      EXPECT(plan_hour(&last, machine, is_stopped ? -1 : 500 + call) == is_good);
      if (is_good) last_kw = 500 + call;
      EXPECT((last == NULL ? 0 : last->plan.hours.data[0].assignments.data[0].load_kw) == last_kw);
    }

    free_plan(last);
  }
}

int main(void) {
  test_a_plan_outlives_a_stopped_call();
  test_any_order_of_calls_keeps_the_last_good_plan();
  puts("The job's tests passed.");
}
