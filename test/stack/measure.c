// Prints the most bytes of stack that a call touches on this processor. Each call is made on a stack
// that's been painted, and the deepest byte that has changed shows how far it went.
//
// Usage: measure (multiply | run | hear | listen) (default | wide)
//
// `measure heap TIMES` prints all the bytes that a stream allocates to obey that many whistles.
#include "probe.h"
#include <stdio.h>
#include <stdlib.h>
#include <string.h>
#include <ucontext.h>

enum { paint = 0xa5, input_count = 384, hidden_count = 270, output_count = 6, sample_count = 8000 };

static _Alignas(64) unsigned char stack[1 << 17];
static int16_t inputs[input_count], samples[sample_count];
static int32_t outputs[hidden_count];
static bool is_wide;

static void multiply(void) {
  probe_multiply((probe_I16Slice){inputs, input_count},
                 (probe_MutableI32Slice){outputs, hidden_count}, is_wide);
}

static void run(void) {
  probe_run((probe_I16Slice){inputs, input_count}, (probe_MutableI32Slice){outputs, output_count},
            is_wide);
}

static void hear(void) { probe_hear((probe_I16Slice){samples, sample_count}, is_wide); }

// A pause, a square wave that rises from 1,000 to 1,700 Hz, and a pause that holds its faint echo.
static probe_I16Slice come(void) {
  static int16_t stream[3 * sample_count];
  for (int at = 0, phase = 0; at < sample_count; at++) {
    phase = (phase + 1000 + 700 * at / sample_count) % 16000;
    stream[sample_count + at] = phase < 8000 ? 6000 : -6000;
    stream[2 * sample_count + at] = stream[sample_count + at] / 5;
  }

  return (probe_I16Slice){stream, 3 * sample_count};
}

// It listens with no least volume, and then with one that the echo is under.
static void listen_to_come(void) {
  if (probe_listen(come(), is_wide, 0) != 1 || probe_listen(come(), is_wide, 2000) != 1) exit(1);
}

static size_t allocated;
static void *allocate(size_t size) { return allocated += size, calloc(1, size); }
static void *resize(void *block, size_t size) { return allocated += size, realloc(block, size); }

static int print_heap(int times) {
  static const probe_Allocator counting = {allocate, allocate, resize, free};
  probe_use_allocator(&counting);
  if (probe_listen_on_heap(come(), 1, times) != times) return 1;
  printf("%zu\n", allocated);
  return 0;
}

static size_t stack_of(void (*call)(void)) {
  call();  // A first call also sets up the allocator, and finds the C library's functions.

  ucontext_t caller, callee;
  getcontext(&callee);
  callee.uc_stack = (stack_t){.ss_sp = stack, .ss_size = sizeof stack};
  callee.uc_link = &caller;
  memset(stack, paint, sizeof stack);
  makecontext(&callee, call, 0);
  swapcontext(&caller, &callee);

  size_t untouched = 0;
  while (stack[untouched] == paint) untouched++;
  return sizeof stack - untouched;
}

int main(int argc, char **argv) {
  if (argc != 3) return 2;
  if (!strcmp(argv[1], "heap")) return print_heap(atoi(argv[2]));

  void (*call)(void) = !strcmp(argv[1], "multiply") ? multiply
                       : !strcmp(argv[1], "run")    ? run
                       : !strcmp(argv[1], "hear")   ? hear
                                                    : listen_to_come;
  is_wide = !strcmp(argv[2], "wide");

  // These inputs need one, two and three planes. The recording is a square wave of 1,000 Hz.
  const int16_t values[] = {1, 255, 32767};
  size_t most = 0;
  for (int value = 0; value < 3; value++) {
    for (int at = 0; at < input_count; at++) inputs[at] = values[value];
    for (int at = 0; at < sample_count; at++) samples[at] = at & 8 ? values[value] : -values[value];
    size_t bytes = stack_of(call);
    if (bytes > most) most = bytes;
  }

  printf("%zu\n", most);
}
