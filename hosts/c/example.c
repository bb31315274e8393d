// Takes one bundle from the cutting room to finished.
#include <stdio.h>
#include <stdlib.h>
#include "sewing.h"

enum { STYLE = 1, STATION = 1, OPERATOR = 1, BODY = 1, HEMMING = 1, TAG = 101 };

static void refused(sewing_Refusal refusal) {
  sewing_Str why = sewing_explain(refusal);
  fprintf(stderr, "Refused: %.*s\n", (int)why.size, why.data);
  exit(1);
}

static void report(sewing_NothingOrRefusal answer) {
  if (answer.kind == sewing_NothingOrRefusal_failed) refused(answer.failed);
}

int main(void) {
  sewing_Floor floor;
  sewing_Floor_new(&floor);

  // The style has one operation, which is to hem the body.
  uint32_t part = BODY, skill = HEMMING;
  sewing_Operation hem = {.skill = HEMMING, .seconds = 30, .parts = {.data = &part, .size = 1}};
  report(sewing_Floor_add_style(&floor, STYLE, (sewing_OperationSlice){&hem, 1}));

  // The station holds four bundles, and its operator hems at the standard pace of 100.
  report(sewing_Floor_set_station(&floor, STATION, 4, (sewing_U32Slice){&skill, 1}));
  sewing_Floor_set_skill(&floor, OPERATOR, HEMMING, 100);
  report(sewing_Floor_seat(&floor, OPERATOR, STATION));

  // Ten bodies come from the cutting room.
  sewing_Ticket ticket = {
    .tag = TAG, .style = STYLE, .part = BODY, .cloth = {.size = 40, .lot = 7}, .count = 10,
  };
  report(sewing_Floor_add_bundle(&floor, &ticket));

  // The library picks a station, and the bundle is scanned when it gets there.
  sewing_MoveList moves = sewing_Floor_dispatch(&floor);
  for (size_t i = 0; i < moves.size; i++) {
    sewing_Move move = moves.data[i];
    printf("Bundle %d goes to station %u.\n", (int)move.tag, move.station);
    report(sewing_Floor_arrive(&floor, move.tag, move.station));
  }
  sewing_drop_MoveList(&moves);

  // The operator asks what to sew, starts it and finishes it.
  sewing_U64ListOrRefusal job = sewing_Floor_next_job(&floor, STATION);
  if (job.kind == sewing_U64ListOrRefusal_failed) refused(job.failed);
  sewing_U64Slice tags = {job.ok.data, job.ok.size};
  report(sewing_Floor_start(&floor, STATION, tags));
  sewing_SewnOrRefusal sewn = sewing_Floor_finish(&floor, STATION, tags);
  if (sewn.kind == sewing_SewnOrRefusal_failed) refused(sewn.failed);
  if (sewn.ok.is_finished) printf("%u garments are finished.\n", sewn.ok.count);
  sewing_drop_U64List(&job.ok);

  sewing_drop_Floor(&floor);
}
