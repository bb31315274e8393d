// Why a call was refused. A refused call changes nothing.
pub table Refusal | message: Str {
  no_operations   | "the style has no operations"
  no_parts        | "an operation lists no parts"
  repeated_part   | "an operation lists a part twice"
  already_joined  | "an operation lists a part that was joined to another earlier"
  loose_part      | "the style leaves a part that's never joined to the garment"
}
