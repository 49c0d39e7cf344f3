// Times the built library on large requests. The times are the processor's, so that other work on
// the machine counts for little. The argument `longest` picks the tests that take minutes.
#include <stdio.h>
#include <stdlib.h>
#include <string.h>
#include <time.h>
#include "chiller.h"
#include "testing.h"

typedef struct { chiller_Machine machines[8]; } Plant;

// Returns machines of 1 to 2.75 MW, of which only the first is running.
static Plant plant_with(int64_t min_run_hours, int64_t min_rest_hours) {
  static chiller_Point points[8][3][4];
  static chiller_Row rows[8][3];
  const int64_t watts_per_kw[] = {150, 115, 110, 125};

  Plant plant;
  for (int m = 0; m < 8; m++) {
    for (int row = 0; row < 3; row++) {
      for (int at = 0; at < 4; at++) {
        int64_t load_kw = (1000 + 250 * m) * (at + 1) / 4;
        points[m][row][at] = (chiller_Point){load_kw, load_kw * (watts_per_kw[at] + 25 * row + m)};
      }

      rows[m][row] = (chiller_Row){200 * row, {points[m][row], 4, 0}};
    }

    plant.machines[m] = (chiller_Machine){
      .rows = {rows[m], 3, 0}, .min_run_hours = min_run_hours, .min_rest_hours = min_rest_hours,
      .start_cost_wh = 40000, .is_running = m == 0, .hours_in_state = 24};
  }

  return plant;
}

typedef struct { int64_t shortfall_kwh, exposure_kwh, plant_gap_kwh, cost_wh; double seconds; } Outcome;

// Plans some smooth days, which rise to noon and fall again.
static Outcome plan_days(const char *name, const Plant *plant, size_t days, chiller_Protection level, int64_t width) {
  const int64_t demands[] = {4500, 4600, 4900, 5400, 6000, 6700, 7500, 8300, 9000, 9600, 10100, 10400, 10500};
  const int64_t weather[] = {150, 152, 160, 173, 190, 209, 230, 250, 270, 286, 299, 307, 310};
  static chiller_Hour hours[365 * 24];
  for (size_t at = 0; at < 24 * days; at++) {
    int rise = 12 - abs((int)(at % 24) - 12);
    hours[at] = (chiller_Hour){.demand_kw = demands[rise], .outdoor = weather[rise], .protection = level};
  }

  clock_t start = clock();
  chiller_PlanOrProblem result =
    chiller_plan((chiller_MachineSlice){plant->machines, 8}, (chiller_HourSlice){hours, 24 * days}, width);
  double seconds = (double)(clock() - start) / CLOCKS_PER_SEC;
  printf("%6.2f s  %s\n", seconds, name);
  EXPECT(result.kind == chiller_PlanOrProblem_ok);

  chiller_Plan *plan = &result.ok;
  Outcome outcome = {
    plan->shortfall_kwh, plan->exposure_kwh, plan->plant_gap_kwh, plan->energy_wh + plan->start_cost_wh, seconds};
  chiller_drop_Plan(plan);
  return outcome;
}

// Whether a call took less than some ordinary months, each of which takes about a second. That suits
// a slow machine too. A shared one's pace can change, so the month is timed again before this says no.
static bool is_within_months(Outcome outcome, double months) {
  static double month_seconds;
  if (outcome.seconds < months * month_seconds) return true;

  Plant plant = plant_with(4, 2);
  month_seconds = plan_days("an ordinary month", &plant, 30, chiller_Protection_not_asked, chiller_default_search_width).seconds;
  return outcome.seconds < months * month_seconds;
}

static void test_retry_with_two_periods(void) {
  Plant plant = plant_with(12, 2);
  chiller_Period twice[] = {{10, 12}, {20, 21}}, once[] = {{13, 15}};
  plant.machines[0].maintenance = (chiller_PeriodList)LIST(twice);
  plant.machines[7].maintenance = (chiller_PeriodList)LIST(once);

  Outcome day = plan_days("a retry with two periods", &plant, 1, chiller_Protection_standby, 65536);
  EXPECT(day.shortfall_kwh == 0 && day.exposure_kwh == 3000 && day.plant_gap_kwh == 1000);
  EXPECT(day.cost_wh == 26686782 && day.seconds < 10);
}

// Whatever the search foresees, some days fill its width. These do, since the two largest machines
// can't both be on standby around their maintenance.
static void test_retries_that_fill_the_width(void) {
  const int64_t minimum_hours[][2] = {{6, 6}, {6, 10}, {8, 6}};
  for (size_t i = 0; i < COUNT(minimum_hours); i++) {
    Plant plant = plant_with(minimum_hours[i][0], minimum_hours[i][1]);
    chiller_Period first[] = {{13, 15}}, second[] = {{16, 17}};
    plant.machines[7].maintenance = (chiller_PeriodList)LIST(first);
    plant.machines[6].maintenance = (chiller_PeriodList)LIST(second);

    Outcome day = plan_days("a retry that fills its width", &plant, 1, chiller_Protection_standby, 65536);
    EXPECT(day.shortfall_kwh == 0 && day.exposure_kwh == 2750 && is_within_months(day, 12));
  }
}

static void test_month_with_a_long_rest(void) {
  Plant plant = plant_with(4, 2);
  plant.machines[0].is_running = false;
  plant.machines[0].hours_in_state = 0;
  plant.machines[0].min_rest_hours = 720;

  Outcome month = plan_days("a month with a long rest", &plant, 30, chiller_Protection_not_asked, chiller_default_search_width);
  EXPECT(month.shortfall_kwh == 0 && month.cost_wh == 788337010 && month.seconds < 10);
}

static void test_months_with_a_held_machine(void) {
  for (int m = 4; m < 8; m++) {
    Plant plant = plant_with(4, 2);
    chiller_Machine *held = &plant.machines[m];
    held->is_running = m % 2 == 1;
    held->min_run_hours = held->min_rest_hours = 10000;

    Outcome month = plan_days("a month with a held machine", &plant, 30, chiller_Protection_not_asked, chiller_default_search_width);
    EXPECT(month.shortfall_kwh == 0 && is_within_months(month, 4));
  }
}

// A long hold that the search itself may choose fills its width. A day's time still shouldn't
// grow with the days that come after it.
static void test_long_holds_that_may_be_chosen(void) {
  const int64_t minimum_hours[][2] = {{10000, 2}, {1000, 1000}};
  for (size_t i = 0; i < COUNT(minimum_hours); i++) {
    Plant plant = plant_with(4, 2);
    plant.machines[7].min_run_hours = minimum_hours[i][0];
    plant.machines[7].min_rest_hours = minimum_hours[i][1];
    plant.machines[7].hours_in_state = 1000;

    Outcome months = plan_days("two months with a hold to choose", &plant, 60, chiller_Protection_not_asked, 32);
    EXPECT(months.shortfall_kwh == 0 && is_within_months(months, 12));
  }
}

static void test_year_with_a_long_run(void) {
  Plant plant = plant_with(4, 2);
  Outcome ordinary = plan_days("an ordinary year", &plant, 365, chiller_Protection_not_asked, chiller_default_search_width);

  plant.machines[0].min_run_hours = 10000;
  Outcome held = plan_days("a year with a long run", &plant, 365, chiller_Protection_not_asked, chiller_default_search_width);
  EXPECT(held.shortfall_kwh == 0 && held.cost_wh == ordinary.cost_wh && held.seconds < 2.5 * ordinary.seconds);
}

static void test_fortnight_of_day_long_minimums(void) {
  Plant plant = plant_with(24, 24);
  Outcome fortnight =
    plan_days("a fortnight of day-long minimums", &plant, 14, chiller_Protection_standby, chiller_default_search_width);
  EXPECT(fortnight.shortfall_kwh == 0 && fortnight.exposure_kwh == 0 && is_within_months(fortnight, 14 * 2));
}

int main(int argc, char **argv) {
  if (argc > 1 && strcmp(argv[1], "longest") == 0) {
    test_year_with_a_long_run();
    test_fortnight_of_day_long_minimums();
  } else {
    test_retries_that_fill_the_width();
    test_retry_with_two_periods();
    test_month_with_a_long_rest();
    test_months_with_a_held_machine();
    test_long_holds_that_may_be_chosen();
  }

  puts("The speed tests passed.");
}
