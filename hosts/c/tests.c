// Tests the library as C sees it: every call, its refusals, and who frees what.
#include <math.h>
#include <stdio.h>
#include <stdlib.h>
#include <string.h>
#include "sewing.h"

#define EXPECT(condition) \
  do { \
    if (condition) break; \
    fprintf(stderr, "%s:%d: failed: %s\n", __FILE__, __LINE__, #condition); \
    exit(1); \
  } while (0)
#define ACCEPTED(call) EXPECT((call).kind == sewing_NothingOrRefusal_ok)
#define REFUSED(call, reason) \
  do { \
    __auto_type answer = (call); \
    EXPECT(answer.kind != sewing_NothingOrRefusal_ok && answer.failed == sewing_Refusal_##reason); \
  } while (0)
#define TAGS(...) \
  (sewing_U64Slice){(uint64_t[]){__VA_ARGS__}, sizeof (uint64_t[]){__VA_ARGS__} / sizeof(uint64_t)}

enum { BODY, COLLAR };
enum { STITCH, INSPECT };
enum { SHIRT = 1, STATION = 7, ANN = 70 };

// The arrays are gone when this returns, so the library has to have copied them.
static void open_floor(sewing_Floor *floor) {
  uint32_t collar[] = {COLLAR}, both[] = {BODY, COLLAR}, body[] = {BODY};
  uint32_t machine[] = {STITCH, INSPECT};
  sewing_Operation shirt[] = {
    {.skill = STITCH, .seconds = 30, .parts = {collar, 1, 0}},
    {.skill = STITCH, .seconds = 60, .parts = {both, 2, 0}},
    {.skill = INSPECT, .seconds = 10, .parts = {body, 1, 0}},
  };

  sewing_Floor_new(floor);
  ACCEPTED(sewing_Floor_add_style(floor, SHIRT, (sewing_OperationSlice){shirt, 3}));
  ACCEPTED(sewing_Floor_set_station(floor, STATION, 4, (sewing_U32Slice){machine, 2}));
  sewing_Floor_set_skill(floor, ANN, STITCH, 100);
  sewing_Floor_set_skill(floor, ANN, INSPECT, 100);
  ACCEPTED(sewing_Floor_seat(floor, ANN, STATION));
}

static sewing_NothingOrRefusal cut(sewing_Floor *floor, uint64_t tag, uint32_t part, uint64_t lot,
                                   uint32_t count) {
  sewing_Ticket ticket = {
    .tag = tag, .style = SHIRT, .part = part, .cloth = {.size = 40, .lot = lot}, .count = count,
  };
  return sewing_Floor_add_bundle(floor, &ticket);
}

// Dispatches, scans in each bundle that's sent, and returns how many there were.
static size_t deliver(sewing_Floor *floor) {
  sewing_MoveList moves = sewing_Floor_dispatch(floor);
  size_t count = moves.size;
  for (size_t i = 0; i < count; i++) {
    ACCEPTED(sewing_Floor_arrive(floor, moves.data[i].tag, moves.data[i].station));
  }
  sewing_drop_MoveList(&moves);
  return count;
}

static sewing_Sewn sew_next(sewing_Floor *floor) {
  deliver(floor);
  sewing_U64ListOrRefusal job = sewing_Floor_next_job(floor, STATION);
  EXPECT(job.kind == sewing_U64ListOrRefusal_ok);
  sewing_SewnOrRefusal sewn =
    sewing_Floor_finish(floor, STATION, (sewing_U64Slice){job.ok.data, job.ok.size});
  sewing_drop_U64List(&job.ok);
  EXPECT(sewn.kind == sewing_SewnOrRefusal_ok);
  return sewn.ok;
}

static void shirts_are_joined_repaired_and_counted(sewing_Floor *floor) {
  ACCEPTED(cut(floor, 1, BODY, 5, 10));
  ACCEPTED(cut(floor, 2, COLLAR, 5, 10));
  ACCEPTED(sewing_Floor_scrap(floor, 2, 1));
  EXPECT(sew_next(floor).tag == 2);
  sewing_Sewn joined = sew_next(floor);
  EXPECT(joined.tag == 2 && joined.count == 9 && !joined.is_finished);

  sewing_Fault fault = {.step = 0, .count = 2};
  ACCEPTED(sewing_Floor_fail_inspection(floor, 2, (sewing_FaultSlice){&fault, 1}));
  sewing_StatusOrNone status = sewing_Floor_status(floor, 2);
  EXPECT(status.is_some && status.value.is_repair && status.value.step == 0);
  EXPECT(!sew_next(floor).is_finished);
  EXPECT(sew_next(floor).is_finished);

  sewing_Tally tally = sewing_Floor_tally(floor);
  EXPECT(tally.cut == 20 && tally.finished == 18 && tally.scrapped == 1 && tally.in_progress == 1);
  sewing_U64List left = sewing_Floor_tags(floor);
  EXPECT(left.size == 1 && left.data[0] == 1);
  sewing_drop_U64List(&left);
}

static void lots_are_not_mixed(sewing_Floor *floor) {
  for (uint64_t lot = 1; lot <= 2; lot++) {
    ACCEPTED(cut(floor, lot, BODY, lot, 10));
    ACCEPTED(cut(floor, 10 + lot, COLLAR, lot, 10));
  }
  EXPECT(deliver(floor) == 2);
  EXPECT(sewing_Floor_finish(floor, STATION, TAGS(11)).kind == sewing_SewnOrRefusal_ok);
  EXPECT(sewing_Floor_finish(floor, STATION, TAGS(12)).kind == sewing_SewnOrRefusal_ok);
  EXPECT(deliver(floor) == 4);
  REFUSED(sewing_Floor_finish(floor, STATION, TAGS(1, 12)), mismatched);
}

static void work_is_recalled_and_a_move_suggested(sewing_Floor *floor) {
  ACCEPTED(cut(floor, 1, COLLAR, 5, 10));
  EXPECT(deliver(floor) == 1);
  ACCEPTED(sewing_Floor_unseat(floor, ANN));
  sewing_U64List recalls = sewing_Floor_recalls(floor);
  EXPECT(recalls.size == 1 && recalls.data[0] == 1);
  sewing_drop_U64List(&recalls);
  ACCEPTED(sewing_Floor_withdraw(floor, 1));

  sewing_SuggestionOrNone move = sewing_Floor_suggest_move(floor, 600);
  EXPECT(move.is_some && move.value.operator_ == ANN && move.value.station == STATION);
  EXPECT(isinf(move.value.seconds_before) && move.value.seconds_after == 300);
  ACCEPTED(sewing_Floor_set_presence(floor, ANN, sewing_Presence_on_break));
  EXPECT(!sewing_Floor_suggest_move(floor, 600).is_some);
}

static void a_recall_stands_after_its_reason_passes(sewing_Floor *floor) {
  ACCEPTED(cut(floor, 1, COLLAR, 5, 10));
  EXPECT(deliver(floor) == 1);
  ACCEPTED(sewing_Floor_unseat(floor, ANN));
  for (int asked = 0; asked < 2; asked++) {
    sewing_U64List recalls = sewing_Floor_recalls(floor);
    EXPECT(recalls.size == 1 && recalls.data[0] == 1);
    sewing_drop_U64List(&recalls);
    ACCEPTED(sewing_Floor_seat(floor, ANN, STATION));
  }
}

static void work_in_hand_is_finished_after_its_operator_leaves(sewing_Floor *floor) {
  ACCEPTED(cut(floor, 1, COLLAR, 5, 10));
  ACCEPTED(cut(floor, 2, COLLAR, 5, 10));
  EXPECT(deliver(floor) == 2);
  ACCEPTED(sewing_Floor_start(floor, STATION, TAGS(1)));
  REFUSED(sewing_Floor_start(floor, STATION, TAGS(2)), job_in_hand);
  EXPECT(sewing_Floor_status(floor, 1).value.is_in_hand && !sewing_Floor_status(floor, 2).value.is_in_hand);

  ACCEPTED(sewing_Floor_set_presence(floor, ANN, sewing_Presence_off_shift));
  sewing_U64List recalls = sewing_Floor_recalls(floor);
  EXPECT(recalls.size == 1 && recalls.data[0] == 2);
  sewing_drop_U64List(&recalls);
  EXPECT(sewing_Floor_finish(floor, STATION, TAGS(1)).kind == sewing_SewnOrRefusal_ok);
}

static void a_fault_is_cleared(sewing_Floor *floor) {
  ACCEPTED(cut(floor, 1, COLLAR, 5, 10));
  sew_next(floor);
  sewing_Fault fault = {.step = 0, .count = 2};
  ACCEPTED(sewing_Floor_fail_inspection(floor, 1, (sewing_FaultSlice){&fault, 1}));
  REFUSED(sewing_Floor_clear_fault(floor, 1, UINT32_MAX), no_such_fault);
  ACCEPTED(sewing_Floor_clear_fault(floor, 1, 0));
  sewing_Status status = sewing_Floor_status(floor, 1).value;
  EXPECT(!status.is_repair && status.step == 1);
}

static void stalled_work_is_listed(sewing_Floor *floor) {
  ACCEPTED(cut(floor, 2, COLLAR, 5, 10));
  ACCEPTED(cut(floor, 1, BODY, 5, 10));
  EXPECT(deliver(floor) == 1);
  ACCEPTED(sewing_Floor_start(floor, STATION, TAGS(2)));
  ACCEPTED(sewing_Floor_unseat(floor, ANN));

  sewing_StallList stalls = sewing_Floor_stalled(floor);
  EXPECT(stalls.size == 2 && stalls.data[0].skill == STITCH);
  EXPECT(stalls.data[0].tag == 1 && stalls.data[0].reason == sewing_StallReason_no_operator);
  EXPECT(stalls.data[1].tag == 2 && stalls.data[1].reason == sewing_StallReason_left_unfinished);
  sewing_drop_StallList(&stalls);
}

static void an_order_is_sewn_recut_and_closed(sewing_Floor *floor) {
  uint64_t order = UINT64_MAX;
  sewing_Quantity wanted[] = {{.size = 40, .count = 10}, {.size = 38, .count = UINT32_MAX}};
  ACCEPTED(sewing_Floor_set_order(floor, order, SHIRT, INT64_MIN, (sewing_QuantitySlice){wanted, 2}));
  ACCEPTED(sewing_Floor_set_order(floor, order, SHIRT, INT64_MAX, (sewing_QuantitySlice){NULL, 0}));
  for (uint32_t part = BODY; part <= COLLAR; part++) {
    sewing_Ticket ticket = {
      .tag = part, .style = SHIRT, .part = part, .cloth = {.size = 40, .lot = 5}, .count = 10 - part,
      .order = {.is_some = true, .value = order},
    };
    ACCEPTED(sewing_Floor_add_bundle(floor, &ticket));
  }
  while (!sew_next(floor).is_finished) {}

  sewing_ProgressListOrRefusal progress = sewing_Floor_progress(floor, order);
  EXPECT(progress.kind == sewing_ProgressListOrRefusal_ok && progress.ok.size == 2);
  sewing_Progress line = progress.ok.data[1];
  EXPECT(line.size == 40 && line.wanted == 10 && line.finished == 9 && line.coming == 0 && line.short_ == 1);
  sewing_drop_ProgressList(&progress.ok);

  sewing_RecutListOrRefusal recuts = sewing_Floor_recuts(floor, order);
  EXPECT(recuts.kind == sewing_RecutListOrRefusal_ok && recuts.ok.size == 3);
  sewing_Recut whole = recuts.ok.data[0], spare = recuts.ok.data[2];
  EXPECT(whole.size == 38 && !whole.lot.is_some && whole.part == BODY && whole.count == UINT32_MAX);
  EXPECT(spare.size == 40 && spare.lot.is_some && spare.lot.value == 5 && spare.part == COLLAR && spare.count == 1);
  sewing_drop_RecutList(&recuts.ok);

  sewing_Ticket remnant = sewing_Floor_status(floor, BODY).value.ticket;
  EXPECT(remnant.order.is_some && remnant.order.value == order);
  ACCEPTED(sewing_Floor_close_order(floor, order));
  EXPECT(!sewing_Floor_status(floor, BODY).value.ticket.order.is_some);
  REFUSED(sewing_Floor_progress(floor, order), unknown_order);
  REFUSED(sewing_Floor_recuts(floor, order), unknown_order);
}

static void bundles_are_given_to_an_order_and_to_none(sewing_Floor *floor) {
  sewing_U64OrNone order = {.is_some = true, .value = UINT64_MAX}, none = {0};
  sewing_Quantity wanted = {.size = 40, .count = 10};
  ACCEPTED(cut(floor, 1, BODY, 5, 10));
  ACCEPTED(cut(floor, 2, COLLAR, 5, 10));
  REFUSED(sewing_Floor_give_bundle(floor, 9, order), unknown_bundle);
  REFUSED(sewing_Floor_give_bundle(floor, 1, order), unknown_order);
  ACCEPTED(sewing_Floor_set_order(floor, order.value, SHIRT, 0, (sewing_QuantitySlice){&wanted, 1}));
  for (uint64_t tag = 1; tag <= 2; tag++) ACCEPTED(sewing_Floor_give_bundle(floor, tag, order));

  sew_next(floor);
  EXPECT(deliver(floor) == 2);
  ACCEPTED(sewing_Floor_start(floor, STATION, TAGS(1, 2)));
  REFUSED(sewing_Floor_give_bundle(floor, 1, none), job_in_hand);
  EXPECT(sewing_Floor_finish(floor, STATION, TAGS(1, 2)).kind == sewing_SewnOrRefusal_ok);

  sewing_Ticket joined = sewing_Floor_status(floor, 1).value.ticket;
  EXPECT(joined.order.is_some && joined.order.value == order.value);
  ACCEPTED(sewing_Floor_give_bundle(floor, 1, none));
  EXPECT(!sewing_Floor_status(floor, 1).value.ticket.order.is_some);
}

static void bad_reports_are_refused_and_do_not_abort(sewing_Floor *floor) {
  REFUSED(cut(floor, 1, COLLAR, 5, 0), no_pieces);
  REFUSED(sewing_Floor_add_style(floor, 2, (sewing_OperationSlice){NULL, 0}), no_operations);
  REFUSED(sewing_Floor_finish(floor, STATION, (sewing_U64Slice){NULL, 0}), wrong_parts);
  REFUSED(sewing_Floor_start(floor, STATION, (sewing_U64Slice){NULL, 0}), wrong_parts);
  REFUSED(sewing_Floor_arrive(floor, 1, STATION), unknown_bundle);
  REFUSED(sewing_Floor_next_job(floor, UINT32_MAX), unknown_station);

  sewing_Str why = sewing_explain(sewing_Refusal_unknown_station);
  EXPECT(why.size == 23 && memcmp(why.data, "there's no such station", why.size) == 0);
}

static void the_largest_numbers_fit(sewing_Floor *floor) {
  sewing_Floor_set_skill(floor, ANN, STITCH, UINT32_MAX);
  ACCEPTED(cut(floor, UINT64_MAX, BODY, UINT64_MAX, UINT32_MAX));
  ACCEPTED(cut(floor, 0, COLLAR, UINT64_MAX, UINT32_MAX));
  while (!sew_next(floor).is_finished) {}
  EXPECT(sewing_Floor_tally(floor).finished == 2 * (int64_t)UINT32_MAX);
}

int main(void) {
  void (*tests[])(sewing_Floor *) = {
    shirts_are_joined_repaired_and_counted,
    lots_are_not_mixed,
    work_is_recalled_and_a_move_suggested,
    a_recall_stands_after_its_reason_passes,
    work_in_hand_is_finished_after_its_operator_leaves,
    a_fault_is_cleared,
    stalled_work_is_listed,
    an_order_is_sewn_recut_and_closed,
    bundles_are_given_to_an_order_and_to_none,
    bad_reports_are_refused_and_do_not_abort,
    the_largest_numbers_fit,
  };

  for (size_t i = 0; i < sizeof tests / sizeof *tests; i++) {
    sewing_Floor floor;
    open_floor(&floor);
    tests[i](&floor);
    sewing_drop_Floor(&floor);
  }
  puts("The C tests passed.");
}
