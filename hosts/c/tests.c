// Tests what only a C caller can see: the layout of values, who owns memory, and how calls end.
#include <pthread.h>
#include <stddef.h>
#include <stdio.h>
#include <stdlib.h>
#include <string.h>
#include "chiller.h"
#include "testing.h"

#define MACHINES(array) ((chiller_MachineSlice){(array), COUNT(array)})
#define HOURS(array) ((chiller_HourSlice){(array), COUNT(array)})

static chiller_Point large_points[] = {{200, 60000}, {1000, 140000}};
static chiller_Point small_points[] = {{100, 20000}, {400, 80000}};
static chiller_Row large_rows[] = {{0, LIST(large_points)}, {400, LIST(large_points)}};
static chiller_Row small_rows[] = {{0, LIST(small_points)}, {400, LIST(small_points)}};

static const chiller_Machine plant[] = {
  {.rows = LIST(large_rows), .is_running = true, .hours_in_state = 5},
  {.rows = LIST(small_rows), .start_cost_wh = 500},
};
static const chiller_Hour day[] = {
  {.demand_kw = 900, .outdoor = 200}, {.demand_kw = 300, .outdoor = 200}, {.demand_kw = 1500, .outdoor = 200}};

static void test_figures_arrive(void) {
  chiller_PlanOrProblem result = chiller_plan(MACHINES(plant), HOURS(day), chiller_default_search_width);
  EXPECT(result.kind == chiller_PlanOrProblem_ok);

  const chiller_Plan *plan = &result.ok;
  EXPECT(plan->hours.size == 3 && plan->is_optimal && plan->protected_hours == 1);
  EXPECT(plan->energy_wh == 410000 && plan->start_cost_wh == 500 && plan->shortfall_kwh == 100);

  const chiller_HourPlan *dip = &plan->hours.data[1], *peak = &plan->hours.data[2];
  EXPECT(dip->is_protected && dip->reserve_kw == 100 && dip->running_kw == 400 && dip->available_kw == 1400);
  EXPECT(dip->assignments.data[0].status == chiller_Status_standby);
  EXPECT(!peak->is_protected && peak->cooling_kw == 1400 && peak->shortfall_kw == 100 && peak->power_w == 220000);

  const chiller_Assignment *small = &dip->assignments.data[1];
  EXPECT(small->status == chiller_Status_running && small->is_starting && small->hours_in_state == 1);
  EXPECT(small->load_kw == 300 && small->power_w == 60000 && small->start_cost_wh == 500);
  chiller_drop_Plan(&result.ok);
}

static void test_protection_figures_arrive(void) {
  chiller_Hour hours[] = {{900, 200, chiller_Protection_standby}, {300, 200, chiller_Protection_running},
                          {250, 200, chiller_Protection_running}};
  chiller_PlanOrProblem result = chiller_plan(MACHINES(plant), HOURS(hours), chiller_default_search_width);
  EXPECT(result.kind == chiller_PlanOrProblem_ok);
  EXPECT(result.ok.exposure_kwh == 750 && result.ok.plant_gap_kwh == 500 && result.ok.exposed_hours == 2);

  const chiller_HourPlan *hour = result.ok.hours.data;
  EXPECT(hour[0].running_reserve_kw == -900 && hour[0].exposure_kw == 500 && hour[0].plant_gap_kw == 500);
  EXPECT(hour[1].running_reserve_kw == 100 && hour[1].exposure_kw == 0 && hour[1].plant_gap_kw == 0);
  EXPECT(hour[2].running_reserve_kw == -250 && hour[2].exposure_kw == 250 && hour[2].plant_gap_kw == 0);
  chiller_drop_Plan(&result.ok);
}

// Without its mark, the small machine would start for the dip and run through the peak.
static void test_a_machine_is_marked_spare_only(void) {
  chiller_Machine machines[] = {plant[0], plant[1]};
  machines[1].is_spare_only = true;
  chiller_PlanOrProblem result = chiller_plan(MACHINES(machines), HOURS(day), chiller_default_search_width);
  EXPECT(result.kind == chiller_PlanOrProblem_ok && result.ok.is_optimal);
  EXPECT(result.ok.energy_wh == 340000 && result.ok.start_cost_wh == 0 && result.ok.shortfall_kwh == 500);

  for (size_t at = 0; at < COUNT(day); at++) {
    const chiller_Assignment *marked = &result.ok.hours.data[at].assignments.data[1];
    EXPECT(marked->status == chiller_Status_standby && marked->available_kw == 400);
  }

  chiller_drop_Plan(&result.ok);
}

static void test_problem_names_its_machine_and_hour(void) {
  chiller_Period service[] = {{.from_hour = 1, .until_hour = 2}};
  chiller_Machine machines[] = {plant[1], plant[0]};
  machines[1].min_run_hours = 8;
  machines[1].maintenance = (chiller_PeriodList)LIST(service);

  chiller_PlanOrProblem result = chiller_plan(MACHINES(machines), HOURS(day), 1);
  EXPECT(result.kind == chiller_PlanOrProblem_failed && result.failed.kind == chiller_Problem_unfinished_run);
  chiller_UnfinishedRun run = result.failed.unfinished_run;
  EXPECT(run.machine == 1 && run.hour == 1 && run.obstacle == chiller_Obstacle_maintenance);

  const char *expected = "machine 1 can't finish its minimum run: in hour 1, it's in maintenance";
  chiller_Text why = chiller_describe(&result.failed);
  EXPECT(why.size == strlen(expected) && memcmp(why.data, expected, why.size) == 0);
  chiller_drop_Text(&why);
}

static void test_null_lists_are_empty(void) {
  chiller_PlanOrProblem result = chiller_plan((chiller_MachineSlice){0}, (chiller_HourSlice){0}, 1);
  EXPECT(result.kind == chiller_PlanOrProblem_ok && result.ok.hours.size == 0);
  chiller_drop_Plan(&result.ok);

  chiller_Machine blank[1] = {0};
  result = chiller_plan(MACHINES(blank), HOURS(day), 1);
  EXPECT(result.kind == chiller_PlanOrProblem_failed && result.failed.kind == chiller_Problem_bad_machine);
  EXPECT(result.failed.bad_machine.flaw.kind == chiller_Flaw_empty_table);
}

static chiller_TryStatus status_of(chiller_Machine machine, chiller_Hour hour, int64_t width, size_t memory) {
  chiller_Heap heap = {.limit = memory};
  chiller_PlanOrProblem result;
  chiller_TryStatus status =
    chiller_try_plan(&heap, (chiller_MachineSlice){&machine, 1}, (chiller_HourSlice){&hour, 1}, width, &result);
  chiller_free_heap(&heap);
  return status;
}

static void test_stopped_calls_return_a_status(void) {
  EXPECT(status_of(plant[0], (chiller_Hour){.demand_kw = -1, .outdoor = 200}, 1, 0) == chiller_PANICKED);
  EXPECT(status_of(plant[0], (chiller_Hour){.demand_kw = 500, .outdoor = -9999}, 1, 0) == chiller_PANICKED);
  EXPECT(status_of(plant[0], day[0], 0, 0) == chiller_PANICKED);

  chiller_Point negative[] = {{100, -1}};
  chiller_Row rows[] = {{200, LIST(negative)}};
  EXPECT(status_of((chiller_Machine){.rows = LIST(rows)}, day[0], 1, 0) == chiller_PANICKED);

  EXPECT(status_of(plant[0], day[0], 1, 1000) == chiller_OUT_OF_MEMORY);
  EXPECT(status_of(plant[0], day[0], 1, 0) == chiller_RETURNED);
}

static void test_any_other_level_stops_the_call(void) {
  EXPECT(chiller_Protection_not_asked == 0);
  for (int level = 0; level <= UINT8_MAX; level++) {
    chiller_Hour hour = {.demand_kw = 500, .outdoor = 200, .protection = level};
    EXPECT(status_of(plant[0], hour, 1, 0) == (level < 3 ? chiller_RETURNED : chiller_PANICKED));
  }
}

static const chiller_Hour steady = {.demand_kw = 800, .outdoor = 250};

static void test_a_bad_bool_stops_the_call(void) {
  const size_t offsets[] = {offsetof(chiller_Machine, is_running), offsetof(chiller_Machine, is_spare_only)};
  for (size_t i = 0; i < COUNT(offsets); i++) {
    chiller_Machine machine = running_machine();
    memset((char *)&machine + offsets[i], 2, 1);
    EXPECT(status_of(machine, steady, chiller_default_search_width, 0) == chiller_PANICKED);
  }
}

static void test_a_number_out_of_range_is_named(void) {
  chiller_Machine machine = running_machine();
  machine.hours_in_state = 1000002;
  EXPECT(status_of(machine, steady, chiller_default_search_width, 0) == chiller_PANICKED);
  EXPECT(strstr(chiller_stopped(), "HoursInState") != NULL);

  machine.hours_in_state = 1000001;
  chiller_PlanOrProblem result =
    chiller_plan((chiller_MachineSlice){&machine, 1}, (chiller_HourSlice){&steady, 1}, chiller_default_search_width);
  EXPECT(result.kind == chiller_PlanOrProblem_ok && result.ok.energy_wh == 100000);
  chiller_drop_Plan(&result.ok);
}

static void test_a_freed_heap_is_lost_until_it_is_zeroed(void) {
  chiller_Heap heap = {0};
  chiller_PlanOrProblem result;
  EXPECT(chiller_try_plan(&heap, MACHINES(plant), HOURS(day), 1, &result) == chiller_RETURNED);
  chiller_free_heap(&heap);
  EXPECT(chiller_try_plan(&heap, MACHINES(plant), HOURS(day), 1, &result) == chiller_HEAP_LOST);

  heap = (chiller_Heap){0};
  EXPECT(chiller_try_plan(&heap, MACHINES(plant), HOURS(day), 1, &result) == chiller_RETURNED);
  chiller_free_heap(&heap);
}

static void *plan_repeatedly(void *unused) {
  for (int round = 0; round < 100; round++) test_figures_arrive();
  return unused;
}

static void test_threads_share_a_request(void) {
  pthread_t threads[4];
  for (size_t i = 0; i < COUNT(threads); i++) EXPECT(pthread_create(&threads[i], NULL, plan_repeatedly, NULL) == 0);
  for (size_t i = 0; i < COUNT(threads); i++) EXPECT(pthread_join(threads[i], NULL) == 0);
}

// The machines are alike and the load is erratic, which gives the search the most to compare.
static void test_full_plant_for_two_days(void) {
  chiller_Point points[] = {{600, 130000}, {1200, 190000}, {1800, 235000}, {2400, 340000}, {3000, 480000}};
  chiller_Row rows[] = {{0, LIST(points)}, {400, LIST(points)}};
  chiller_Machine machines[chiller_max_machines];
  for (size_t m = 0; m < COUNT(machines); m++) {
    machines[m] = (chiller_Machine){
      .rows = LIST(rows), .min_run_hours = 9, .min_rest_hours = 7, .start_cost_wh = 20000, .hours_in_state = 7};
  }

  chiller_Hour hours[48];
  for (size_t at = 0; at < COUNT(hours); at++) {
    hours[at] = (chiller_Hour){.demand_kw = 5000 + at * at * 7919 % 19000, .outdoor = 200};
  }

  // Running all eight throughout would meet every hour's demand, so no width may leave a shortfall.
  int64_t widths[] = {1, chiller_default_search_width};
  for (size_t i = 0; i < COUNT(widths); i++) {
    chiller_PlanOrProblem result = chiller_plan(MACHINES(machines), HOURS(hours), widths[i]);
    EXPECT(result.kind == chiller_PlanOrProblem_ok && result.ok.shortfall_kwh == 0);
    chiller_drop_Plan(&result.ok);
  }
}

static void test_largest_numbers(void) {
  chiller_Point points[] = {{0, 1000000000}, {500000, 0}, {1000000, 1000000000}};
  chiller_Row rows[] = {{-1000, LIST(points)}, {1000, LIST(points)}};
  chiller_Period long_ago_and_never[] = {{INT64_MIN, 0}, {INT64_MAX - 1, INT64_MAX}};
  chiller_Machine machines[chiller_max_machines];
  for (size_t m = 0; m < COUNT(machines); m++) {
    machines[m] = (chiller_Machine){
      .rows = LIST(rows), .min_run_hours = 1000000, .min_rest_hours = 1000000, .start_cost_wh = 1000000000,
      .maintenance = LIST(long_ago_and_never), .hours_in_state = 1000000};
  }

  chiller_Hour hours[] = {{.demand_kw = 1000000, .outdoor = 999}, {.demand_kw = 1000000, .outdoor = -1000},
                          {.demand_kw = 1000000, .outdoor = 1000}};
  chiller_PlanOrProblem result = chiller_plan(MACHINES(machines), HOURS(hours), INT64_MAX);
  EXPECT(result.kind == chiller_PlanOrProblem_ok && result.ok.is_optimal && result.ok.protected_hours == 3);
  EXPECT(result.ok.energy_wh == 0 && result.ok.start_cost_wh == 2000000000);
  chiller_drop_Plan(&result.ok);
}

int main(void) {
  test_figures_arrive();
  test_protection_figures_arrive();
  test_a_machine_is_marked_spare_only();
  test_problem_names_its_machine_and_hour();
  test_null_lists_are_empty();
  test_stopped_calls_return_a_status();
  test_any_other_level_stops_the_call();
  test_a_bad_bool_stops_the_call();
  test_a_number_out_of_range_is_named();
  test_a_freed_heap_is_lost_until_it_is_zeroed();
  test_threads_share_a_request();
  test_full_plant_for_two_days();
  test_largest_numbers();
  puts("The C tests passed.");
}
