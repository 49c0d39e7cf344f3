// test/hosts.sh puts this before each program that callers may copy. A stopped call frees all that's
// on its heap, so it fails any that plans on a heap which already holds something.
#include <stdio.h>
#include <stdlib.h>
#include "chiller.h"

static inline chiller_Heap *require_empty(chiller_Heap *heap) {
  if (heap != NULL && heap->size == 0) return heap;
  fputs("FAILED: a call wasn't given an empty heap of its own\n", stderr);
  exit(1);
}

#define chiller_try_plan(heap, ...) chiller_try_plan(require_empty(heap), __VA_ARGS__)
