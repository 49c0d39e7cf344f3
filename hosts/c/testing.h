// What the C tests share. The demo and README.md's example don't use it, so that they stand alone.
#include <stdio.h>
#include <stdlib.h>
#include "chiller.h"

#define COUNT(array) (sizeof(array) / sizeof *(array))

// Initializes any of the library's lists. To assign one, put its type in parentheses first.
#define LIST(array) {.data = (array), .size = COUNT(array), .capacity = 0}

#define EXPECT(condition) expect(condition, #condition, __FILE__, __LINE__)

static void expect(bool is_true, const char *what, const char *file, int line) {
  if (is_true) return;
  printf("FAILED at %s:%d: %s\n", file, line, what);
  exit(1);
}

// Returns the machine that tests/helpers.tests calls `running`.
static inline chiller_Machine running_machine(void) {
  static chiller_Point points[] = {{200, 40000}, {1000, 120000}};
  static chiller_Row rows[] = {{250, LIST(points)}};
  return (chiller_Machine){
    .rows = LIST(rows), .min_run_hours = 1, .min_rest_hours = 3, .start_cost_wh = 5000,
    .is_running = true, .hours_in_state = 10};
}
