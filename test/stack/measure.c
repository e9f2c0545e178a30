// Prints the most bytes of stack that `run` touches on this processor, with :wide and with :narrow.
// Each call is made on a stack that's been painted, and the deepest byte that has changed shows how
// far it went.
#include "probe.h"
#include <stdio.h>
#include <string.h>
#include <ucontext.h>

enum { paint = 0xa5, input_count = 384, output_count = 6 };

static _Alignas(64) unsigned char stack[1 << 17];
static int16_t inputs[input_count];
static int32_t outputs[output_count];
static bool is_narrow;

static void run(void) {
  probe_run((probe_I16Slice){inputs, input_count}, (probe_MutableI32Slice){outputs, output_count},
            is_narrow);
}

static size_t stack_of_run(void) {
  run();  // A first call also sets up the allocator, and finds the C library's functions.

  ucontext_t caller, callee;
  getcontext(&callee);
  callee.uc_stack = (stack_t){.ss_sp = stack, .ss_size = sizeof stack};
  callee.uc_link = &caller;
  memset(stack, paint, sizeof stack);
  makecontext(&callee, run, 0);
  swapcontext(&caller, &callee);

  size_t untouched = 0;
  while (stack[untouched] == paint) untouched++;
  return sizeof stack - untouched;
}

static size_t most_stack(bool narrow) {
  // These inputs need one, two and three planes.
  const int16_t values[] = {1, 255, 32767};
  size_t most = 0;
  is_narrow = narrow;
  for (int value = 0; value < 3; value++) {
    for (int at = 0; at < input_count; at++) inputs[at] = values[value];
    size_t bytes = stack_of_run();
    if (bytes > most) most = bytes;
  }

  return most;
}

int main(void) { printf("%zu %zu\n", most_stack(false), most_stack(true)); }
