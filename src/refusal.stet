// Why a call was refused. A refused call changes nothing.
pub table Refusal  | message: Str {
  no_operations    | "the style has no operations"
  no_parts         | "an operation lists no parts"
  repeated_part    | "an operation lists a part twice"
  already_joined   | "an operation lists a part that was joined to another earlier"
  loose_part       | "the style leaves a part that's never joined to the garment"
  unknown_station  | "there's no such station"
  unknown_operator | "there's no such operator"
  station_taken    | "another operator is at that station"
  off_shift        | "the operator is off shift"
  unknown_part     | "the style has no such part"
  no_pieces        | "the count is 0"
  wrong_parts      | "the bundles aren't one of each part that their next operation needs"
  mismatched       | "the bundles differ in order, style, size or cloth lot"
  unknown_bundle   | "no bundle on the floor has that tag"
  wrong_station    | "the bundle wasn't sent to that station"
  over_capacity    | "the station has more bundles than that, waiting or incoming"
  unknown_style    | "there's no such style"
  style_exists     | "a style has that number already"
  tag_in_use       | "a bundle on the floor has that tag already"
  too_many_pieces  | "the bundle doesn't have that many pieces"
  not_at_station   | "the bundle isn't waiting at that station"
  cannot_sew       | "the station has no machine or working operator for that operation"
  no_faults        | "the inspection lists no faults"
  not_sewn_yet     | "the bundle hasn't had that operation"
  job_in_hand      | "the station has a job in hand already"
  no_such_fault    | "the bundle has no fault outstanding in that operation"
  unknown_order    | "there's no such order"
  wrong_style      | "the order is for another style"
  repeated_size    | "the order names a size twice"
  unknown_size     | "the order doesn't list that size"
}
