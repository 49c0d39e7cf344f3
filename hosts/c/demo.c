// Plans a summer day for a plant of four chillers, and prints the plan. Then it shows what each
// level of protection costs and gains.
#include <inttypes.h>
#include <stdio.h>
#include "chiller.h"

#define COUNT(array) (sizeof(array) / sizeof *(array))

// The capacity of 0 tells the library that the memory is ours.
#define LIST(array) {.data = (array), .size = COUNT(array), .capacity = 0}

// Each point is a load in kW and the power that it takes in W. Each row is for an outdoor
// temperature, in tenths of a degree Celsius.
static chiller_Point large_cool[] = {{500, 62000}, {1000, 98000}, {1500, 150000}, {2000, 226000}};
static chiller_Point large_warm[] = {{500, 88000}, {1000, 142000}, {1500, 213000}, {2000, 312000}};
static chiller_Point large_hot[] = {{600, 131000}, {1000, 192000}, {1500, 288000}, {1800, 366000}};
static chiller_Row large_table[] = {{100, LIST(large_cool)}, {250, LIST(large_warm)}, {400, LIST(large_hot)}};

static chiller_Point small_cool[] = {{150, 19000}, {500, 49000}, {900, 108000}};
static chiller_Point small_hot[] = {{150, 41000}, {500, 104000}, {800, 186000}};
static chiller_Row small_table[] = {{100, LIST(small_cool)}, {400, LIST(small_hot)}};

static chiller_Period tube_cleaning[] = {{.from_hour = 9, .until_hour = 13}};

static const chiller_Machine machines[] = {
  {.rows = LIST(large_table), .min_run_hours = 4, .min_rest_hours = 2, .start_cost_wh = 40000,
   .is_running = true, .hours_in_state = 30},
  {.rows = LIST(large_table), .min_run_hours = 4, .min_rest_hours = 2, .start_cost_wh = 40000,
   .is_running = false, .hours_in_state = 1, .maintenance = LIST(tube_cleaning)},
  {.rows = LIST(small_table), .min_run_hours = 2, .min_rest_hours = 1, .start_cost_wh = 12000,
   .is_running = false, .hours_in_state = 6},
  {.rows = LIST(small_table), .min_run_hours = 2, .min_rest_hours = 1, .start_cost_wh = 12000,
   .is_running = false, .hours_in_state = 6},
};

// The heat load in kW, and the outdoor temperature. The level of protection is left at zero.
#define HOUR(kw, tenths) {.demand_kw = (kw), .outdoor = (tenths)}

static const chiller_Hour hours[] = {
  HOUR(1500, 190), HOUR(1400, 182), HOUR(1350, 175), HOUR(1300, 170), HOUR(1300, 168), HOUR(1400, 172),
  HOUR(1600, 188), HOUR(1900, 210), HOUR(2300, 235), HOUR(2650, 258), HOUR(2900, 280), HOUR(3100, 299),
  HOUR(3500, 315), HOUR(3550, 328), HOUR(3600, 335), HOUR(3500, 331), HOUR(3300, 320), HOUR(3000, 301),
  HOUR(2650, 278), HOUR(2300, 255), HOUR(2050, 236), HOUR(1850, 220), HOUR(1700, 208), HOUR(1600, 198),
};

static const char *const status_names[] = {
  [chiller_Status_in_maintenance] = "maintenance",
  [chiller_Status_outside_table] = "no data",
  [chiller_Status_resting] = "resting",
  [chiller_Status_maintenance_due] = "maint. due",
  [chiller_Status_standby] = "standby",
};

static void print_assignment(const chiller_Assignment *assignment) {
  if (assignment->status == chiller_Status_running) {
    printf(" %5" PRId64 " @ %5.1f%c", assignment->load_kw, assignment->power_w / 1000.0,
           assignment->is_starting ? '*' : ' ');
  } else {
    printf(" %13s ", status_names[assignment->status]);
  }
}

static void print_plan(const chiller_Plan *plan) {
  puts("All figures are kW. A running machine shows its cooling @ its power, and * as it starts.\n");
  printf("hour demand");
  for (size_t m = 0; m < COUNT(machines); m++) printf("     machine %zu ", m);
  puts("  power short reserve");

  for (size_t at = 0; at < plan->hours.size; at++) {
    const chiller_HourPlan *hour = &plan->hours.data[at];
    printf("%4zu %6" PRId64, at, hours[at].demand_kw);
    for (size_t m = 0; m < hour->assignments.size; m++) print_assignment(&hour->assignments.data[m]);
    printf(" %6.1f %5" PRId64 " %7" PRId64 " %s\n", hour->power_w / 1000.0, hour->shortfall_kw,
           hour->reserve_kw, hour->is_protected ? "protected" : "UNPROTECTED");
  }

  printf("\nEnergy %.1f kWh, start costs %.1f kWh, shortfall %" PRId64 " kWh.\n",
         plan->energy_wh / 1000.0, plan->start_cost_wh / 1000.0, plan->shortfall_kwh);
  printf("%" PRId64 " of %zu hours are protected. %s\n", plan->protected_hours, plan->hours.size,
         plan->is_optimal ? "No plan is better." : "A wider search might do better.");
}

static const char *const level_names[] = {
  [chiller_Protection_not_asked] = "none",
  [chiller_Protection_standby] = "standby",
  [chiller_Protection_running] = "running",
};

// There's one plan for each level.
static void print_levels(const chiller_Plan *plans) {
  puts("\nWhat it costs and gains to ask for a level in every hour. Energy includes start costs.\n");
  puts("level     energy  extra  shortfall  exposure  plant gap  exposed  protected  running spare");
  puts("             kWh      %        kWh       kWh        kWh    hours      hours          hours");

  const chiller_Plan *plain = &plans[chiller_Protection_not_asked];
  double plain_wh = plain->energy_wh + plain->start_cost_wh;
  for (size_t level = 0; level < COUNT(level_names); level++) {
    const chiller_Plan *plan = &plans[level];
    double wh = plan->energy_wh + plan->start_cost_wh;
    int spare_hours = 0;
    for (size_t at = 0; at < plan->hours.size; at++) spare_hours += plan->hours.data[at].running_reserve_kw >= 0;

    printf("%-8s %7.1f %6.2f %10" PRId64 " %9" PRId64 " %10" PRId64 " %8" PRId64 " %10" PRId64 " %14d\n",
           level_names[level], wh / 1000, 100 * (wh / plain_wh - 1), plan->shortfall_kwh, plan->exposure_kwh,
           plan->plant_gap_kwh, plan->exposed_hours, plan->protected_hours, spare_hours);
  }
}

// Plans the day with every hour asking for one level, on a heap that holds nothing else. If there's
// no plan, it says why and returns false.
static bool plan_day(chiller_Heap *heap, chiller_Protection level, chiller_Plan *plan) {
  chiller_Hour asking[COUNT(hours)];
  for (size_t at = 0; at < COUNT(hours); at++) {
    asking[at] = hours[at];
    asking[at].protection = level;
  }

  // The plain chiller_plan would abort the process on a number that's out of range, or if memory
  // ran out. The try_ form returns a status instead.
  chiller_PlanOrProblem result;
  chiller_TryStatus status = chiller_try_plan(
    heap, (chiller_MachineSlice){machines, COUNT(machines)}, (chiller_HourSlice){asking, COUNT(asking)},
    chiller_default_search_width, &result);

  if (status != chiller_RETURNED) {
    fprintf(stderr, "The planner stopped: %s\n", chiller_stopped());
    return false;
  }

  if (result.kind == chiller_PlanOrProblem_failed) {
    chiller_Text why = chiller_describe(&result.failed);
    fprintf(stderr, "There's no plan: %.*s\n", (int)why.size, why.data);
    chiller_drop_Text(&why);
    return false;
  }

  *plan = result.ok;
  return true;
}

int main(void) {
  // A stopped call frees everything on its heap, so each plan has its own.
  chiller_Heap heaps[COUNT(level_names)] = {0};
  chiller_Plan plans[COUNT(level_names)];
  bool has_plans = true;
  for (size_t level = 0; has_plans && level < COUNT(plans); level++) {
    has_plans = plan_day(&heaps[level], level, &plans[level]);
  }

  if (has_plans) {
    print_plan(&plans[chiller_Protection_not_asked]);
    print_levels(plans);
  }

  for (size_t level = 0; level < COUNT(heaps); level++) chiller_free_heap(&heaps[level]);  // This frees the plans too.
  return has_plans ? 0 : 1;
}
