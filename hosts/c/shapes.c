// Times suggest_move where it has the most to try: every queue is long, and few moves help. It's
// compared with a dispatch of the same floor, so that the speed of the computer doesn't matter.
#include <stdio.h>
#include <stdlib.h>
#include <time.h>
#include "sewing.h"

enum { STATIONS = 300, BUNDLES = 5000, MOST_SKILLS = 100, MOST_DISPATCHES = 25 };

// How many kinds of work there are on the floor, for each machine and for each operator.
typedef struct { uint32_t skills, per_machine, per_operator; } Shape;

static void report(sewing_NothingOrRefusal answer) {
  if (answer.kind == sewing_NothingOrRefusal_ok) return;
  fputs("FAILED: a report is refused\n", stderr);
  exit(1);
}

// Each skill has the same work and crew. An operator's machine does just one of their skills.
static void open_floor(sewing_Floor *floor, Shape shape) {
  sewing_Floor_new(floor);
  for (uint32_t skill = 0, part = 0; skill < shape.skills; skill++) {
    sewing_Operation only = {.skill = skill, .seconds = 30, .parts = {&part, 1, 0}};
    report(sewing_Floor_add_style(floor, skill, (sewing_OperationSlice){&only, 1}));
    for (uint32_t at = 0; at < BUNDLES / shape.skills; at++) {
      sewing_Ticket ticket = {.tag = at * shape.skills + skill, .style = skill, .count = 10};
      report(sewing_Floor_add_bundle(floor, &ticket));
    }
  }

  for (uint32_t at = 0; at < STATIONS; at++) {
    uint32_t machine[MOST_SKILLS];
    for (uint32_t k = 0; k < shape.per_machine; k++) machine[k] = (at + k) % shape.skills;
    report(sewing_Floor_set_station(floor, at, 6, (sewing_U32Slice){machine, shape.per_machine}));
    sewing_Floor_set_skill(floor, at, machine[0], 100);
    for (uint32_t k = 0; k < shape.per_operator - 1; k++) {
      sewing_Floor_set_skill(floor, at, (at + shape.per_machine + k) % shape.skills, 100);
    }
    report(sewing_Floor_seat(floor, at, at));
  }
}

static double ms_since(clock_t start) { return 1000.0 * (double)(clock() - start) / CLOCKS_PER_SEC; }

static bool is_quick(Shape shape) {
  sewing_Floor floor;
  open_floor(&floor, shape);

  clock_t start = clock();
  sewing_MoveList moves = sewing_Floor_dispatch(&floor);
  double dispatch = ms_since(start);
  sewing_drop_MoveList(&moves);

  start = clock();
  sewing_Floor_suggest_move(&floor, 600);
  double suggest = ms_since(start);
  sewing_drop_Floor(&floor);

  bool is_quick = suggest <= MOST_DISPATCHES * dispatch;
  printf("%u skills, %u a machine, %u an operator: dispatch %.0f ms, suggest_move %.0f ms%s\n", shape.skills,
         shape.per_machine, shape.per_operator, dispatch, suggest, is_quick ? "" : ", which is TOO SLOW");
  return is_quick;
}

int main(void) {
  int slow = 0;
  uint32_t skills[] = {10, 30, MOST_SKILLS};
  for (int at = 0; at < 3; at++) {
    uint32_t per_machine[] = {1, skills[at] / 3, skills[at] / 2}, per_operator[] = {1, 3, 5};
    for (int m = 0; m < 3; m++) {
      for (int o = 0; o < 3; o++) slow += !is_quick((Shape){skills[at], per_machine[m], per_operator[o]});
    }
  }
  return slow > 0;
}
