// A conveyor program for a shirt line, with a simulated clock, scanners and operators.
#include <stdio.h>
#include <stdlib.h>
#include "sewing.h"

#define COUNT(array) (sizeof (array) / sizeof *(array))
#define PARTS(...) {(uint32_t[]){__VA_ARGS__}, COUNT(((uint32_t[]){__VA_ARGS__})), 0}

enum { BODY, SLEEVES, COLLAR, PART_COUNT };
enum { LOCKSTITCH, OVERLOCK, BUTTONS, INSPECT, SKILL_COUNT };
enum { SHIRT = 1, BUNDLE_SIZE = 10, CAPACITY = 4, STATIONS = 7 };

// A cut is a bundle of each part, and each order takes two cuts in each size. One more is for the recut.
enum { ORDERS = 4, RUSHED = 4, SIZES = 3, CUTS_EACH = 2 * SIZES, CUTS = ORDERS * CUTS_EACH };
enum { TAGS = (CUTS + 1) * PART_COUNT };
enum { MINUTE = 60, HOUR = 3600, TRAVEL = 40, QUEUE_LIMIT = 20 * MINUTE, NOBODY = -1 };

static const sewing_Operation shirt[] = {
  {.skill = LOCKSTITCH, .seconds = 25, .parts = PARTS(COLLAR)},
  {.skill = OVERLOCK, .seconds = 20, .parts = PARTS(SLEEVES)},
  {.skill = OVERLOCK, .seconds = 25, .parts = PARTS(BODY)},
  {.skill = OVERLOCK, .seconds = 45, .parts = PARTS(BODY, SLEEVES)},
  {.skill = LOCKSTITCH, .seconds = 30, .parts = PARTS(BODY, COLLAR)},
  {.skill = BUTTONS, .seconds = 25, .parts = PARTS(BODY)},
  {.skill = INSPECT, .seconds = 15, .parts = PARTS(BODY)},
};

static const uint32_t sizes[SIZES] = {38, 40, 42};
static const char *const part_names[] = {"body", "sleeves", "collar"};
static const char *const skill_names[] = {"lockstitch", "overlock", "buttons", "inspection"};
static const uint32_t machines[STATIONS] = {
  LOCKSTITCH, LOCKSTITCH, OVERLOCK, OVERLOCK, BUTTONS, INSPECT, OVERLOCK,
};

// Each starts at the station with their own number, which leaves the last one empty.
static const struct { const char *name; uint32_t pace[SKILL_COUNT]; } operators[] = {
  {"Ana", {[LOCKSTITCH] = 110}},
  {"Bao", {[LOCKSTITCH] = 90, [OVERLOCK] = 80}},
  {"Chi", {[OVERLOCK] = 100}},
  {"Dev", {[OVERLOCK] = 120}},
  {"Eli", {[BUTTONS] = 100}},
  {"Fay", {[INSPECT] = 100}},
};

static sewing_Floor router;
static int now;
static uint64_t next_tag;
static struct { int operator, done_at; sewing_U64List job; } stations[STATIONS];
static struct { uint32_t station; int arrives_at; } trips[TAGS];  // Zero means it isn't traveling.

#define SAY(...) (printf("%02d:%02d  ", 7 + now / HOUR, now / MINUTE % 60), printf(__VA_ARGS__))

// Nothing in this simulation is misread, so a refusal is a bug. A real program would show it to the
// operator and carry on.
static void refused(sewing_Refusal refusal) {
  sewing_Str why = sewing_explain(refusal);
  fprintf(stderr, "Refused: %.*s\n", (int)why.size, why.data);
  exit(1);
}

static void report(sewing_NothingOrRefusal answer) {
  if (answer.kind == sewing_NothingOrRefusal_failed) refused(answer.failed);
}

static void open_floor(void) {
  sewing_Floor_new(&router);
  report(sewing_Floor_add_style(&router, SHIRT, (sewing_OperationSlice){shirt, COUNT(shirt)}));
  for (uint32_t at = 0; at < STATIONS; at++) {
    report(sewing_Floor_set_station(&router, at, CAPACITY, (sewing_U32Slice){&machines[at], 1}));
    stations[at].operator = NOBODY;
  }
  for (uint32_t who = 0; who < COUNT(operators); who++) {
    for (uint32_t skill = 0; skill < SKILL_COUNT; skill++) {
      sewing_Floor_set_skill(&router, who, skill, operators[who].pace[skill]);
    }
    report(sewing_Floor_seat(&router, who, who));
    stations[who].operator = (int)who;
  }
}

// They're numbered from 1, and due an hour apart.
static void take_orders(void) {
  sewing_Quantity wanted[SIZES];
  for (int i = 0; i < SIZES; i++) wanted[i] = (sewing_Quantity){.size = sizes[i], .count = 2 * BUNDLE_SIZE};
  for (int order = 1; order <= ORDERS; order++) {
    report(sewing_Floor_set_order(&router, order, SHIRT, (1 + order) * HOUR, (sewing_QuantitySlice){wanted, SIZES}));
  }
}

// A report that names no sizes changes just the due time.
static void rush(int order) {
  SAY("Order %d is rushed.\n", order);
  report(sewing_Floor_set_order(&router, order, SHIRT, now, (sewing_QuantitySlice){NULL, 0}));
}

static void add_bundle(uint64_t order, sewing_Cloth cloth, uint32_t part, uint32_t count) {
  sewing_Ticket ticket = {
    .tag = next_tag++, .style = SHIRT, .part = part, .cloth = cloth, .count = count,
    .order = {.is_some = true, .value = order},
  };
  report(sewing_Floor_add_bundle(&router, &ticket));
}

static void make_cut(uint32_t cut) {
  sewing_Cloth cloth = {.size = sizes[cut % SIZES], .lot = 501 + cut / 12};
  for (uint32_t part = 0; part < PART_COUNT; part++) add_bundle(1 + cut / CUTS_EACH, cloth, part, BUNDLE_SIZE);
}

// The list includes whatever hasn't been cut yet, so ask only once the order's own cuts are made.
static void recut(int order) {
  sewing_RecutListOrRefusal list = sewing_Floor_recuts(&router, order);
  if (list.kind == sewing_RecutListOrRefusal_failed) refused(list.failed);
  for (size_t i = 0; i < list.ok.size; i++) {
    sewing_Recut line = list.ok.data[i];
    sewing_Cloth cloth = {.size = line.size, .lot = line.lot.is_some ? line.lot.value : 503};
    SAY("Recut for order %d: %u %s in size %u, lot %d.\n", order, line.count, part_names[line.part], line.size,
        (int)cloth.lot);
    add_bundle(order, cloth, line.part, line.count);
  }
  sewing_drop_RecutList(&list.ok);
}

static void print_progress(void) {
  for (int order = 1; order <= ORDERS; order++) {
    sewing_ProgressListOrRefusal list = sewing_Floor_progress(&router, order);
    if (list.kind == sewing_ProgressListOrRefusal_failed) refused(list.failed);
    for (size_t i = 0; i < list.ok.size; i++) {
      sewing_Progress line = list.ok.data[i];
      SAY("Order %d, size %u: %u wanted, %d finished, %d coming, %u short.\n", order, line.size, line.wanted,
          (int)line.finished, (int)line.coming, line.short_);
    }
    sewing_drop_ProgressList(&list.ok);
  }
}

static void run_conveyor(void) {
  sewing_U64List recalls = sewing_Floor_recalls(&router);
  for (size_t i = 0; i < recalls.size; i++) {
    trips[recalls.data[i]].arrives_at = 0;
    report(sewing_Floor_withdraw(&router, recalls.data[i]));
  }
  sewing_drop_U64List(&recalls);

  sewing_MoveList moves = sewing_Floor_dispatch(&router);
  for (size_t i = 0; i < moves.size; i++) {
    trips[moves.data[i].tag].station = moves.data[i].station;
    trips[moves.data[i].tag].arrives_at = now + TRAVEL;
  }
  sewing_drop_MoveList(&moves);

  for (uint64_t tag = 0; tag < TAGS; tag++) {
    if (!trips[tag].arrives_at || trips[tag].arrives_at > now) continue;
    trips[tag].arrives_at = 0;
    report(sewing_Floor_arrive(&router, tag, trips[tag].station));
  }
}

static void start_job(uint32_t at) {
  sewing_U64ListOrRefusal next = sewing_Floor_next_job(&router, at);
  if (next.kind == sewing_U64ListOrRefusal_failed) refused(next.failed);
  if (next.ok.size == 0) {
    sewing_drop_U64List(&next.ok);
    return;
  }

  report(sewing_Floor_start(&router, at, (sewing_U64Slice){next.ok.data, next.ok.size}));
  sewing_Status status = sewing_Floor_status(&router, next.ok.data[0]).value;
  sewing_Operation operation = shirt[status.step];
  uint32_t seconds = operation.seconds * (status.is_repair ? 2 : status.ticket.count);
  stations[at].done_at = now + (int)(seconds * 100 / operators[stations[at].operator].pace[operation.skill]);
  stations[at].job = next.ok;
}

static void end_job(uint32_t at) {
  static int inspections;
  static bool has_torn;
  sewing_U64List job = stations[at].job;
  stations[at].job = (sewing_U64List){0};

  if (machines[at] == INSPECT && ++inspections % 8 == 0) {
    SAY("Bundle %d goes back, with two crooked collars.\n", (int)job.data[0]);
    sewing_Fault fault = {.step = 4, .count = 2};
    report(sewing_Floor_fail_inspection(&router, job.data[0], (sewing_FaultSlice){&fault, 1}));
  } else {
    uint64_t order = sewing_Floor_status(&router, job.data[0]).value.ticket.order.value;
    if (machines[at] == INSPECT && order == RUSHED && !has_torn) {
      has_torn = true;
      SAY("A torn shirt in bundle %d is scrapped.\n", (int)job.data[0]);
      report(sewing_Floor_scrap(&router, job.data[0], 1));
      print_progress();
      recut(RUSHED);
    }
    sewing_SewnOrRefusal sewn = sewing_Floor_finish(&router, at, (sewing_U64Slice){job.data, job.size});
    if (sewn.kind == sewing_SewnOrRefusal_failed) refused(sewn.failed);
  }
  sewing_drop_U64List(&job);
}

// An operator takes a break, or moves, only between jobs.
static void between_jobs(uint32_t at) {
  static int break_ends;
  int who = stations[at].operator;
  if (who == 2 && now >= HOUR && !break_ends) {
    SAY("%s takes a break.\n", operators[who].name);
    report(sewing_Floor_set_presence(&router, who, sewing_Presence_on_break));
    break_ends = now + 30 * MINUTE;
  } else if (who == 2 && break_ends && now == break_ends) {
    SAY("%s is back.\n", operators[who].name);
    report(sewing_Floor_set_presence(&router, who, sewing_Presence_working));
  }

  sewing_SuggestionOrNone move = sewing_Floor_suggest_move(&router, QUEUE_LIMIT);
  if (!move.is_some || (int)move.value.operator_ != who || move.value.replaces.is_some) return;
  SAY("%s moves to %s, cutting its queue from %.0f minutes to %.0f.\n", operators[who].name,
      skill_names[move.value.skill], move.value.seconds_before / MINUTE, move.value.seconds_after / MINUTE);
  report(sewing_Floor_seat(&router, who, move.value.station));
  stations[at].operator = NOBODY;
  stations[move.value.station].operator = who;
}

int main(void) {
  open_floor();
  take_orders();
  uint32_t cuts = 0;
  sewing_Tally tally;
  do {
    if (cuts < CUTS && now % (6 * MINUTE) == 0) make_cut(cuts++);
    if (now == 2 * HOUR) rush(RUSHED);
    run_conveyor();
    for (uint32_t at = 0; at < STATIONS; at++) {
      if (stations[at].job.size && now >= stations[at].done_at) end_job(at);
      if (stations[at].job.size || stations[at].operator == NOBODY) continue;
      between_jobs(at);
      start_job(at);
    }
    tally = sewing_Floor_tally(&router);
  } while ((cuts < CUTS || tally.in_progress > 0) && ++now < 10 * HOUR);

  print_progress();
  SAY("Of %d pieces, %d are finished, %d scrapped and %d in progress.\n", (int)tally.cut,
      (int)tally.finished, (int)tally.scrapped, (int)tally.in_progress);
  sewing_drop_Floor(&router);
  return tally.in_progress > 0;
}
