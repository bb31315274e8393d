// Runs a large floor until it's empty, and prints the slowest time of each call that looks at all
// of it. The first argument is the number of bundles, which all come onto the floor at the start. The
// second, if any, is how many orders they're for. Each of those wants as much as it can, and
// has its bundles given away and back before they're sewn.
#include <stdio.h>
#include <stdlib.h>
#include <time.h>
#include "sewing.h"

// Each part has four operations of its own, and is then joined to part 0.
enum { STATIONS = 300, SKILLS = 30, PARTS = 10, OWN_STEPS = 4, STEPS = PARTS * (OWN_STEPS + 1) - 1 };
enum { DISPATCH, NEXT_JOB, RECALLS, SUGGEST_MOVE, STALLED, PROGRESS, RECUTS, CALLS };
enum { SIZES = 6 };
static const char *const call_names[] = {
  "dispatch", "next_job", "recalls", "suggest_move", "stalled", "progress", "recuts",
};
static double slowest[CALLS];
static int jobs, orders;

#define TIMED(call, expression) \
  ({ \
    clock_t start = clock(); \
    __auto_type answer = (expression); \
    double ms = 1000.0 * (double)(clock() - start) / CLOCKS_PER_SEC; \
    if (ms > slowest[call]) slowest[call] = ms; \
    answer; \
  })

static void expect(bool is_true, const char *what) {
  if (is_true) return;
  fprintf(stderr, "FAILED: %s\n", what);
  exit(1);
}

static void report(sewing_NothingOrRefusal answer) {
  expect(answer.kind == sewing_NothingOrRefusal_ok, "a report is accepted");
}

static void open_floor(sewing_Floor *floor) {
  uint32_t pairs[PARTS][2], step = 0;
  sewing_Operation operations[STEPS];
  for (uint32_t part = 0; part < PARTS; part++) {
    pairs[part][0] = 0;
    pairs[part][1] = part;
    for (int own = 0; own < OWN_STEPS + (part > 0); own++, step++) {
      sewing_U32List alone = {&pairs[part][1], 1, 0}, join = {pairs[part], 2, 0};
      operations[step] = (sewing_Operation){
        .skill = step % SKILLS, .seconds = 10 + step % 7, .parts = own < OWN_STEPS ? alone : join,
      };
    }
  }

  sewing_Floor_new(floor);
  report(sewing_Floor_add_style(floor, 1, (sewing_OperationSlice){operations, STEPS}));
  for (uint32_t at = 0; at < STATIONS; at++) {
    uint32_t skill = at % SKILLS;
    report(sewing_Floor_set_station(floor, at, 6, (sewing_U32Slice){&skill, 1}));
    for (uint32_t k = 0; k < 5; k++) sewing_Floor_set_skill(floor, at, (at + k) % SKILLS, 80 + at % 41);
    if (at < STATIONS - SKILLS) report(sewing_Floor_seat(floor, at, at));
  }
}

static void take_orders(sewing_Floor *floor) {
  sewing_Quantity wanted[SIZES];
  for (uint32_t size = 0; size < SIZES; size++) wanted[size] = (sewing_Quantity){.size = size, .count = UINT32_MAX};
  for (int order = 0; order < orders; order++) {
    report(sewing_Floor_set_order(floor, order, 1, -order, (sewing_QuantitySlice){wanted, SIZES}));
  }
}

// Asks both questions about an order, and returns how many garments it has had.
static int64_t review(sewing_Floor *floor, int order) {
  sewing_ProgressListOrRefusal progress = TIMED(PROGRESS, sewing_Floor_progress(floor, order));
  sewing_RecutListOrRefusal recuts = TIMED(RECUTS, sewing_Floor_recuts(floor, order));
  expect(progress.kind == sewing_ProgressListOrRefusal_ok && recuts.kind == sewing_RecutListOrRefusal_ok,
         "the order is known");
  expect(recuts.ok.size == SIZES * PARTS, "no piece is spare");
  int64_t finished = 0;
  for (size_t i = 0; i < progress.ok.size; i++) finished += progress.ok.data[i].finished;
  sewing_drop_ProgressList(&progress.ok);
  sewing_drop_RecutList(&recuts.ok);
  return finished;
}

// Gives each bundle to no order, and then back to its own.
static void give_away_and_back(sewing_Floor *floor, int bundles) {
  clock_t start = clock();
  for (int tag = 0; tag < bundles; tag++) report(sewing_Floor_give_bundle(floor, tag, (sewing_U64OrNone){0}));
  for (int tag = 0; tag < bundles; tag++) {
    expect(!sewing_Floor_status(floor, tag).value.ticket.order.is_some, "it has no order");
    report(sewing_Floor_give_bundle(floor, tag, (sewing_U64OrNone){.is_some = true, .value = tag / PARTS % orders}));
  }
  printf("Giving %d bundles away and back took %.2f ms.\n", bundles, 1000.0 * (double)(clock() - start) / CLOCKS_PER_SEC);
}

// Finishes a job, if there is one, and empties its list.
static void finish(sewing_Floor *floor, uint32_t at, sewing_U64List *job) {
  if (job->size > 0) {
    sewing_SewnOrRefusal sewn = sewing_Floor_finish(floor, at, (sewing_U64Slice){job->data, job->size});
    expect(sewn.kind == sewing_SewnOrRefusal_ok, "the next job can be done");
    jobs++;
  }
  sewing_drop_U64List(job);
  *job = (sewing_U64List){0};
}

// Has each station take up one job, and returns whether any had work. Every other station reports
// its start, and has the job in hand until the next round.
static bool run_round(sewing_Floor *floor) {
  static sewing_U64List in_hand[STATIONS];
  sewing_MoveList moves = TIMED(DISPATCH, sewing_Floor_dispatch(floor));
  for (size_t i = 0; i < moves.size; i++) {
    report(sewing_Floor_arrive(floor, moves.data[i].tag, moves.data[i].station));
  }
  sewing_drop_MoveList(&moves);

  sewing_U64List recalls = TIMED(RECALLS, sewing_Floor_recalls(floor));
  expect(recalls.size == 0, "nothing is recalled");
  sewing_drop_U64List(&recalls);
  TIMED(SUGGEST_MOVE, sewing_Floor_suggest_move(floor, 600));
  sewing_StallList stalls = TIMED(STALLED, sewing_Floor_stalled(floor));
  expect(stalls.size == 0, "nothing is stalled");
  sewing_drop_StallList(&stalls);
  if (orders > 0) review(floor, 0);

  bool had_work = false;
  for (uint32_t at = 0; at < STATIONS; at++) {
    sewing_U64ListOrRefusal job = TIMED(NEXT_JOB, sewing_Floor_next_job(floor, at));
    expect(job.kind == sewing_U64ListOrRefusal_ok, "the station exists");
    had_work |= job.ok.size > 0 || in_hand[at].size > 0;
    finish(floor, at, &in_hand[at]);
    if (at % 2 == 0 && job.ok.size > 0) {
      report(sewing_Floor_start(floor, at, (sewing_U64Slice){job.ok.data, job.ok.size}));
      in_hand[at] = job.ok;
    } else {
      finish(floor, at, &job.ok);
    }
  }
  return had_work;
}

int main(int argc, char **argv) {
  int sets = argc >= 2 ? atoi(argv[1]) / PARTS : 0;
  orders = argc >= 3 ? atoi(argv[2]) : 0;
  expect(sets > 0, "the first argument is a number of bundles, at least 10");

  sewing_Floor floor;
  open_floor(&floor);
  take_orders(&floor);
  for (int set = 0; set < sets; set++) {
    for (uint32_t part = 0; part < PARTS; part++) {
      sewing_Ticket ticket = {
        .tag = (uint64_t)set * PARTS + part, .style = 1, .part = part, .count = 20,
        .cloth = {.size = set % SIZES, .lot = set / 30},
        .order = {.is_some = orders > 0, .value = orders > 0 ? set % orders : 0},
      };
      report(sewing_Floor_add_bundle(&floor, &ticket));
    }
  }

  if (orders > 0) give_away_and_back(&floor, sets * PARTS);
  while (run_round(&floor)) {}
  sewing_Tally tally = sewing_Floor_tally(&floor);
  expect(jobs == sets * STEPS, "each set has each operation once");
  expect(tally.in_progress == 0 && tally.finished == (int64_t)sets * PARTS * 20, "all is finished");
  int64_t garments = 0;
  for (int order = 0; order < orders; order++) garments += review(&floor, order);
  expect(orders == 0 || garments == (int64_t)sets * 20, "each garment counts toward one order");
  sewing_drop_Floor(&floor);

  printf("%d bundles for %d orders took %d jobs at %d stations.\n", sets * PARTS, orders, jobs, STATIONS);
  for (int call = 0; call < (orders > 0 ? CALLS : PROGRESS); call++) {
    printf("%s: at most %.2f ms\n", call_names[call], slowest[call]);
  }
}
