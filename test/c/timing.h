// What the C tests of time share. They go by CPU time.
#ifndef TIMING_H
#define TIMING_H
#include <stdio.h>
#include <time.h>
#include "support.h"

static inline double cpu_seconds(void) { return (double)clock() / CLOCKS_PER_SEC; }

// Names each of them by its position: "0", "1" and so on. The names last until the program ends.
static inline void number(salestax_Text *names, size_t count) {
  for (size_t i = 0; i < count; i++) {
    char digits[24];
    size_t size = (size_t)sprintf(digits, "%zu", i);
    names[i] = (salestax_Text){strdup(digits), size, 0};
    assert(names[i].data);
  }
}

// For a job that should take a second or less. It leaves room for a machine that's far slower.
static inline bool is_quick(const char *what, double took) {
  enum { limit = 5 };
  printf("%s: %.2f s, which may be %d\n", what, took, limit);
  return took <= limit;
}

// `usual` is the time for as much easier work, so that the limit doesn't depend on the machine.
static inline bool is_near_usual(const char *what, double took, double usual, int limit) {
  printf("%s: %.2f s, which is %.1f times the usual, and may be %d\n", what, took, took / usual, limit);
  return took <= limit * usual;
}

// The sizes of the tables that grows_in_step tries.
enum { smallest = 64, largest = 32768 };

// A test that only compiles leaves `assessing` at 0.
typedef struct { double compiling, assessing; } Times;

// Whether large tables of this shape take at most `limit` times as long as small ones that come to the
// same size. It stops at the first size that's too slow, since the next could take minutes.
static inline bool grows_in_step(Times time_for(int shape, size_t size, size_t repeats), int shape, int limit) {
  size_t size = smallest;
  Times usual = time_for(shape, size, largest / size), took;
  do {
    size *= 8;
    took = time_for(shape, size, largest / size);
  } while (size < largest && took.compiling <= limit * usual.compiling && took.assessing <= limit * usual.assessing);

  printf("shape %d, at a size of %zu\n", shape, size);
  bool ok = is_near_usual("  compiling", took.compiling, usual.compiling, limit);
  if (took.assessing > 0) ok &= is_near_usual("  assessing", took.assessing, usual.assessing, limit);
  return ok;
}

#endif
