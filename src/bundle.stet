// One bundle's way through its style's operations.

import ./crew { OperatorId }
import ./orders { OrderId }
import ./refusal { Refusal }
import ./style { Operation, Part, Skill, Style, is_used_later }

// The caller's numbers for a garment size and a cloth lot.
pub data Cloth { size: u32, lot: u64 }

pub type Count = u32 where it > 0

// Something that an inspection found.
pub data Fault {
  // The position in the style's list of the operation that was done badly.
  step: u32,
  // How many of the bundle's items have the fault.
  count: u32,
}

pub type Bundle {
  pub readonly style: Frozen<Style>,
  pub readonly cloth: Cloth,
  pub readonly order: OrderId?,
  pub readonly part: Part,
  // How many garments it has the part for.
  pub readonly count: Count,
  // How many cut pieces have been sewn together in each of those.
  pub readonly pieces_each: Size,
  // Lower for a bundle that came onto the floor earlier.
  pub readonly serial: Int,
  // Its next operation, or the number of operations once it's finished.
  pub readonly step: Size,
  // Who did each of the style's operations on it, if anyone has.
  pub readonly sewn_by: List<OperatorId?>,
  // How many items each operation has to be redone on, before the bundle goes on to `step`.
  pub readonly faults: Map<Size, Count> = Map(),
}
  claim @sewn_by.size == @style.operations.size and @step <= @sewn_by.size
  claim if @step < @sewn_by.size { @style.operations[@step].parts.has(@part) }
  // **No skipping.** Its part has had every operation so far, each of which came after all that it
  // builds on, and a finished bundle has had them all.
  claim every earlier in 0..@step {
    if @style.operations[earlier].parts[0] == @part { @sewn_by[earlier] is not none }
  }
  claim is_in_order(@style, @sewn_by)
  claim if @step == @sewn_by.size {
    every sewer in @sewn_by { sewer is not none }
  }
  // **Repairs.**
  claim every step, _ in @faults { step < @sewn_by.size and @sewn_by[step] is not none }

spec fn builds_on(style: Style, later: Int, earlier: Int) -> Bool {
  0 <= earlier < later < style.operations.size
    and style.operations[later].parts.has(style.operations[earlier].parts[0])
}

spec fn is_in_order(style: Style, sewn_by: [OperatorId?]) -> Bool {
  every later in 0..sewn_by.size {
    every earlier in 0..later {
      if sewn_by[later] is not none and builds_on(style, later, earlier) {
        sewn_by[earlier] is not none
      }
    }
  }
}

// Returns a bundle as it comes from the cutting room.
pub fn Bundle.cut(
  style: Frozen<Style>,
  cloth: Cloth,
  part: Part,
  count: Count,
  serial: Int,
  order: OrderId? = none,
) -> Bundle fails Refusal {
  claim if succeeds {
    result.pieces() == count and result.cloth == cloth and not result.is_finished()
  }

  claim if succeeds {
    result.style == style
      and result.part == part
      and result.serial == serial
      and result.order == order
  }

  claim if succeeds {
    every sewer in result.sewn_by { sewer is none }
  }

  step = style.next_step(part, 0) else fail :unknown_part
  sewn_by = List<OperatorId?>.filled(style.operations.size, none)
  Bundle { style, cloth, order, part, count, pieces_each: 1, serial, step, sewn_by }
}

pub spec fn Bundle.pieces(self) -> Int { @count * @pieces_each }

pub spec fn Bundle.has_had(self, step: Int) -> Bool {
  0 <= step < @sewn_by.size and @sewn_by[step] is not none
}

// Whether each of its items has a piece that was cut as this part.
pub spec fn Bundle.is_made_with(self, part: Part) -> Bool {
  part == @part
    or any step in 0..@sewn_by.size { @has_had(step) and @style.operations[step].parts.has(part) }
}

pub spec fn Bundle.is_same_but_for_faults(self, other: Bundle) -> Bool {
  identical(Bundle { ..self, faults: Map() }, Bundle { ..other, faults: Map() })
}

pub spec fn Bundle.is_same_but_for_order(self, other: Bundle) -> Bool {
  identical(Bundle { ..self, order: none }, Bundle { ..other, order: none })
}

// Returns the skill that its next operation or repair needs, or 0 if it's finished.
pub spec fn Bundle.skill(self) -> Skill { @style.operations.get(@due_step())?.skill else 0 }

// Returns how many bundles its next operation or repair takes, or 0 if it's finished.
pub spec fn Bundle.width(self) -> Int {
  if @faults.size > 0 { 1 } else { @style.operations.get(@step)?.parts.size else 0 }
}

// Whether it's free of faults, and at the same step as another in the same order, style, size and
// lot.
pub spec fn Bundle.is_level_with(self, other: Bundle) -> Bool {
  @faults.size == 0
    and @step == other.step
    and @style == other.style
    and @cloth == other.cloth
    and @order == other.order
}

pub fn Bundle.is_finished(self) -> Bool { @step == @style.operations.size }

pub fn Bundle.needs_repair(self) -> Bool {
  claim result == (@faults.size > 0)

  not @faults.is_empty()
}

// Returns the step of its earliest fault, or if it has none, of its next operation.
pub fn Bundle.due_step(self) -> Size {
  claim if @needs_repair() { @faults.has(result) } else { result == @step }
  claim every step, _ in @faults { result <= step }

  if @needs_repair() { @faults.keys().min() else panic("it has a fault") } else { @step }
}

// Returns the operation that it's due for.
pub fn Bundle.operation(self) -> read Operation {
  claim @due_step() < @style.operations.size and result == @style.operations[@due_step()]

  @style.operations.get(@due_step()) else panic("a finished bundle doesn't stay on the floor")
}

// Returns the parts, as the cutting room cut them, that each of its items is made of.
pub fn Bundle.cut_parts(self) -> Set<Part> {
  claim every part: Part { result.has(part) == @is_made_with(part) }

  var parts = Set.of([@part])
  for step, sewer in @sewn_by {
    invariant every part: Part {
      parts.has(part)
        == (part == @part
          or any done in 0..step { @has_had(done) and @style.operations[done].parts.has(part) })
    }

    if sewer is not none { parts.extend(@style.operations[step].parts) }
  }

  parts
}

// Returns what's left when the pieces for some garments are taken out.
pub fn Bundle.without(self, taken: u32) -> Bundle? {
  require taken <= @count
  claim (result is none) == (taken == @count)
  claim if result is some(rest) { identical(rest, Bundle { ..self, count: @count - taken }) }

  if taken == @count { none } else { Bundle { ..self, count: @count - taken } }
}

pub fn Bundle.give_to(edit self, order: OrderId?) { @order = order }

// Returns the count in the last of these reports that's about an operation.
pub spec fn reported_count(found: [Fault], step: Int) -> u32? {
  claim (result is not none) == any fault in found { fault.step == step }

  last = found.last() else return none
  if last.step == step { last.count } else { reported_count(found[..found.size - 1], step) }
}

// Returns the bundle with more faults. If an operation is at fault already, the new count holds.
pub fn Bundle.with_faults(self, found: [Fault]) -> Bundle fails Refusal {
  claim if succeeds { identical(result, Bundle { ..self, faults: result.faults }) }
  claim if succeeds {
    every step: Size {
      result.faults.get(step) == (reported_count(found, step) else @faults.get(step))
    }
  }

  if found.is_empty() { fail :no_faults }
  var faults = copy @faults
  for at, fault in found {
    invariant every step: Size {
      faults.get(step) == (reported_count(found[..at], step) else @faults.get(step))
    }

    if @sewn_by.get(fault.step) is not some(some(_)) { fail :not_sewn_yet }
    if fault.count > @count { fail :too_many_pieces }
    faults[fault.step] = Count.of(fault.count) else fail :no_pieces
  }

  Bundle { ..self, faults }
}

// Returns the bundle with one operation's fault dropped, and not mended.
pub fn Bundle.without_fault(self, step: Size) -> Bundle fails Refusal {
  var faults = copy @faults
  if faults.swap_remove(step) is none { fail :no_such_fault }
  Bundle { ..self, faults }
}

// Returns the bundle with its earliest fault mended.
pub fn Bundle.repaired(self, operator: OperatorId) -> Bundle {
  require @needs_repair()
  claim identical(result, Bundle { ..self, faults: result.faults, sewn_by: result.sewn_by })
  claim every step: Size {
    result.faults.has(step) == (@faults.has(step) and step != @due_step())
  }

  claim every step, count in result.faults { @faults.get(step) == count }
  claim every step in 0..@sewn_by.size { result.has_had(step) == @has_had(step) }

  // If the repair fails too, it's the repairer's work.
  claim every step, sewer in result.sewn_by {
    sewer == if step == @due_step() { some(operator) } else { @sewn_by[step] }
  }

  var faults = copy @faults, sewn_by = copy @sewn_by
  faults.swap_remove(@due_step())
  sewn_by[@due_step()] = operator
  Bundle { ..self, faults, sewn_by }
}

// Whether these bundles may go into one garment.
fn Bundle.matches(self, other: Bundle) -> Bool {
  @cloth == other.cloth and @order == other.order and @style == other.style
}

// Whether these are free of faults, and are one of each part that their next operation needs, in
// any order.
spec fn bundles_make_sound_set(inputs: [Bundle]) -> Bool {
  inputs.size > 0
    and inputs.size == inputs[0].width()
    and every input in inputs { input.is_level_with(inputs[0]) }
    and every part in inputs[0].style.operations[inputs[0].step].parts {
      any input in inputs { input.part == part }
    }
}

// Whether these are such a set, or else one bundle for repair. It's `tags_make_job` for bundles
// that have been copied from the conveyor.
pub spec fn bundles_make_job(inputs: [Bundle]) -> Bool {
  (inputs.size == 1 and inputs[0].faults.size > 0) or bundles_make_sound_set(inputs)
}

// Does the next operation on a bundle, or on the bundles that it joins, which may be in any order.
// The result has as many garments as the smallest of them has pieces for.
pub fn sew(inputs: [Bundle], operator: OperatorId) -> Bundle fails Refusal {
  // **Matching.**
  claim if succeeds {
    every input in inputs { input.cloth == result.cloth and input.style == result.style }
  }

  claim if succeeds {
    every input in inputs { input.order == result.order }
  }

  // **No skipping.** An operation is only recorded if it's this one, or an input had had it.
  claim if succeeds {
    inputs.size > 0 and every step in 0..result.sewn_by.size {
      (result.sewn_by[step] is not none)
        == (step == inputs[0].step or any input in inputs { input.sewn_by[step] is not none })
    }
  }

  // It takes every part that the operation lists, each of them due for it.
  claim if succeeds {
    every input in inputs { input.step == inputs[0].step }
  }

  claim if succeeds {
    every part in inputs[0].style.operations[inputs[0].step].parts {
      any input in inputs { input.part == part }
    }
  }

  // **Repairs.**
  claim if succeeds {
    every input in inputs { not input.needs_repair() }
  }

  claim if succeeds {
    result.sewn_by[inputs[0].step] == operator and not result.needs_repair()
  }

  // **Accounting.**
  claim if succeeds { result.pieces_each == inputs.sum(input => input.pieces_each) }
  claim if succeeds {
    every input in inputs { result.count <= input.count }
  }

  claim if succeeds {
    any input in inputs { result.count == input.count }
  }

  // It's accepted just if there's one of each part, in any order.
  claim succeeds == bundles_make_sound_set(inputs)

  first = inputs.first() else fail :wrong_parts
  if inputs.any(input => not input.matches(first)) { fail :mismatched }
  if inputs.any(input => input.needs_repair()) { fail :wrong_parts }
  step = first.step
  operation = first.style.operations.get(step) else fail :wrong_parts
  if inputs.size != operation.parts.size or inputs.any(input => input.step != step) {
    fail :wrong_parts
  }

  if operation.parts.any(part => not inputs.any(input => input.part == part)) { fail :wrong_parts }

  var sewn_by = List.filled_by(first.sewn_by.size, earlier => sewer_of(inputs, earlier))
  sewn_by[step] = operator
  part = operation.parts[0]
  next = first.style.next_step(part, step + 1) else sewn_by.size
  prove if step < sewn_by.size - 1 { is_used_later(first.style.operations, step) }
  prove if next == sewn_by.size { step == sewn_by.size - 1 }
  proof if next == sewn_by.size { all_are_done(first.style, sewn_by, 0) }

  var count = first.count, serial = first.serial
  for input in inputs {
    (count, serial) = (min(count, input.count), min(serial, input.serial))
  }

  pieces_each = inputs.sum(input => input.pieces_each)
  Bundle {
    style: first.style,
    cloth: first.cloth,
    order: first.order,
    part,
    count,
    pieces_each,
    serial,
    step: next,
    sewn_by,
  }
}

// Repairs a faulty bundle that's by itself, and otherwise does the next operation.
pub fn sew_or_repair(inputs: [Bundle], operator: OperatorId) -> Bundle fails Refusal {
  claim succeeds == bundles_make_job(inputs)

  // It gains just the operation that was due, as this operator's work.
  claim if succeeds {
    result.sewn_by[inputs[0].due_step()] == operator and every step in 0..result.sewn_by.size {
      result.has_had(step)
        == (step == inputs[0].due_step() or any input in inputs { input.has_had(step) })
    }
  }

  claim if succeeds {
    every input in inputs {
      input.cloth == result.cloth
        and input.style == result.style
        and input.order == result.order
        and result.count <= input.count
    }
  }

  claim if succeeds { result.pieces_each == inputs.sum(input => input.pieces_each) }

  if inputs is [only] and only.needs_repair() { return only.repaired(operator) }
  sew(inputs, operator)
}

fn sewer_of(inputs: [Bundle], step: Size) -> OperatorId? {
  require every input in inputs { step < input.sewn_by.size }
  claim (result is not none) == any input in inputs { input.sewn_by[step] is not none }

  for input in inputs {
    if input.sewn_by[step] is some(operator) { return operator }
  }

  none
}

// Every operation leads to the last one, so that one can only be done after all the others.
proof fn all_are_done(style: Style, sewn_by: [OperatorId?], start: Int) {
  require sewn_by.size == style.operations.size, 0 <= start < sewn_by.size
  require is_in_order(style, sewn_by), sewn_by[sewn_by.size - 1] is not none
  claim every step in start..sewn_by.size { sewn_by[step] is not none }
  decreases sewn_by.size - start

  if start < sewn_by.size - 1 {
    all_are_done(style, sewn_by, start + 1)
    prove is_used_later(style.operations, start)  // That later one is done, so this one is too.
  }
}
