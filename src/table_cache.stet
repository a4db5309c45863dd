// Keeps tables from one question to the next, within a memory allowance.
//
// A question that has to have its tables calls `prepare`, and a short coefficient, which can do
// without, calls `offer`. Both drop the slots that a new table stands in for, round it up within a
// share of the spare room, and build it, by the functions in this file. They differ in these ways:
//
// - When to build. `prepare` builds at once, and `offer` only when the time saved pays for it.
// - What to give up. `prepare` may drop any table. `offer` may only take room that was set aside,
//   and gives up itself if that isn't enough.
// - What to join, when there's too little room. `prepare` is dropping every table, so it merges
//   just what earlier questions needed of them. `offer` has to serve all that they did, so it
//   widens its shapes to cover their whole tables.

part table_cache/required, table_cache/optional, proofs/table_cache

import ./carries { Columns, IntParts }
import ./factorials { Shape, Table }
import ./modular { Positive }
import ./words { Radix }

// The tables for one answer would take more than the allowance. None of them was built.
pub data TablesTooLarge { needed_bytes: i128, max_table_bytes: Size }

pub TablesTooLarge is Shown {
  fn text(self) -> Text {
    "the tables need {@needed_bytes} bytes, but max_table_bytes is {@max_table_bytes}"
  }
}

// A larger allowance counts as this, so that "no limit" still refuses what no machine could hold.
const max_allowance = 1 << 40

pub type TableCache {
  pub readonly max_bytes: Size,
  slots: List<Slot>,

  // Tables would have saved short coefficients this much time, which hasn't been spent on one yet.
  credit: i128 = 0,
}
  claim @slots.sum(slot => slot.room) <= @max_bytes <= 1 << 40

// A part of the allowance, which is set aside for one table before that's built. It starts as what
// `needed` takes, and grows if the table is rounded up or lengthened. An *optional* table is one
// that was built for a short coefficient, which could do without it.
type Slot { needed: Shape, room: Size, table: Table? = none, is_optional: Bool = false }
  claim @needed.bytes() <= @room and @bytes() <= @room
  claim if @table is some(table) { table.shape.covers(@needed) } else { @room == @needed.bytes() }

fn Slot.new(needed: Shape, is_optional: Bool = false) -> Slot {
  claim result.needed == needed and result.room == needed.bytes() and result.table is none

  Slot { needed, room: Size(needed.bytes()), is_optional }
}

fn Slot.bytes(self) -> Size { @table?.bytes() else 0 }

// Returns the shape that its table has, or will at least have.
inline fn Slot.shape(self) -> Shape { @table?.shape else @needed }

inline fn Slot.can_answer(self, shape: Shape) -> Bool {
  @table is some(table) and table.shape.covers(shape)
}

fn Slot.is_covered_by(self, shapes: [Shape]) -> Bool { shapes.any(shape => shape.covers(@shape())) }

// So the tables' real entries fit too.
pub proof fn entries_fit_allowance(cache: TableCache) {
  claim cache.slots.sum(slot => slot.bytes()) <= cache.max_bytes
}

pub fn TableCache.new(max_bytes: Size) -> TableCache {
  claim result.max_bytes == min(max_bytes, 1 << 40) and result.bytes() == 0

  TableCache { max_bytes: min(max_bytes, max_allowance), slots: [] }
}

// Returns what the tables really hold.
pub fn TableCache.bytes(self) -> Size {
  claim result <= @max_bytes
  claim result == @slots.sum(slot => slot.bytes())

  @slots.sum(slot => slot.bytes())
}

// What the tables for one answer count against the allowance. A prime may need none.
pub spec fn planned_bytes(shapes: [Shape?]) -> Int {
  shapes.sum(shape => if shape is some(wanted) { wanted.bytes() } else { 0 })
}

// Returns the refusal, if the tables for one answer are over the allowance. What's kept has no say.
pub inline fn TableCache.refusal(self, shapes: [Shape?]) -> TablesTooLarge? {
  claim (result is none) == (planned_bytes(shapes) <= @max_bytes)
  claim if result is some(refusal) { refusal.needed_bytes == planned_bytes(shapes) }

  // Most questions are far inside the allowance, and a quick bound shows that.
  if sum_over(shapes, shape => shape.plain_bytes()) <= @max_bytes { return none }
  needed_bytes = sum_over(shapes, shape => shape.bytes())
  if needed_bytes <= @max_bytes { return none }
  TablesTooLarge { needed_bytes, max_table_bytes: @max_bytes }
}

// Every question asks this, so it doesn't list the shapes for `total_bytes`, which would allocate.
inline fn sum_over(shapes: [Shape?], bytes_of: fn(Shape) -> i128) -> i128 {
  shapes.sum(shape => if shape is some(wanted) { bytes_of(wanted) } else { 0 })
}

pub spec fn TableCache.has(self, shape: Shape) -> Bool {
  any slot in @slots { slot.can_answer(shape) }
}

// Whatever the other's tables could answer, one of these can.
pub spec fn TableCache.serves_all_of(self, other: TableCache) -> Bool {
  every shape: Shape {
    if other.has(shape) { @has(shape) }
  }
}

// Returns how much of the allowance isn't set aside.
fn TableCache.spare_bytes(self) -> Size { @max_bytes - @slots.sum(slot => slot.room) }

inline fn total_bytes(shapes: [Shape]) -> i128 { shapes.sum(shape => shape.bytes()) }

fn TableCache.has_spare_for(self, shapes: [Shape]) -> Bool { total_bytes(shapes) <= @spare_bytes() }

// Frees the slots that tables of these shapes will stand in for.
fn TableCache.drop_covered_by(edit self, shapes: [Shape]) {
  @slots.retain(slot => not slot.is_covered_by(shapes))
}

// Takes an equal share of the spare bytes for one of this many tables, and rounds it up within
// that. If one table took all that's spare, rising arguments would soon crowd the others again.
inline fn round_up_in_share(shape: Shape, edit spare_bytes: Size, table_count: Positive) -> Shape {
  share = spare_bytes / table_count
  spare_bytes -= share
  shape.rounded_up(Size(shape.bytes() + share))
}

// Builds a slot's table. Every table is built here, so there's room for it from the moment that
// it's begun.
fn TableCache.build(edit self, at: Size, shape: Shape) {
  proved require at < @slots.size and @slots[at].table is none and shape.covers(@slots[at].needed)
  proved require 0 <= shape.bytes() - @slots[at].room <= @max_bytes - @slots.sum(slot => slot.room)
  claim before Table.new(begun) {
    begun == shape and (old @slots).sum(slot => slot.bytes()) + begun.bytes() <= old @max_bytes
  }

  claim Table.new.calls.size == 1

  proof others_fit_their_room(@slots, at)
  @slots[at] = Slot { ..@slots[at], room: Size(shape.bytes()), table: Table(shape) }
}

// Returns a table that can stand in for one of this shape.
pub inline fn TableCache.get(self, shape: Shape) -> read Table? {
  slot = try @slots.first_where(slot => slot.can_answer(shape))
  slot.table
}

// Reads the table that serves this shape. There must be one, whether it was prepared or offered.
pub inline fn TableCache.read_ints(self, shape: Shape, ints: IntParts) -> u64 {
  claim Table.new never called
  claim before Table.read_ints(table, power, _) {
    power == shape.power and table.shape.can_answer_for(shape)
  }

  table = @get(shape) else panic("a kept table serves the shape")
  table.read_ints(shape.power, ints)
}

// The same, for long parts, whose reads may get the table lengthened.
pub fn TableCache.read_columns(edit self, shape: Shape, radix: Radix, columns: Columns) -> u64 {
  claim @max_bytes == old @max_bytes and @serves_all_of(old self)
  claim Table.new never called
  claim before Table.read_columns(table, power, _, _) {
    power == shape.power and table.shape.can_answer_for(shape)
  }

  at = @slots.find_where(slot => slot.can_answer(shape)) else panic("a kept table serves the shape")
  if edit @slots[at].table is some(table) and table.count_reads(radix, columns) { @lengthen(at) }
  table = @slots[at].table else panic("the slot has a table")
  table.read_columns(shape.power, radix, columns)
}

// A table may grow into its own room, and whatever the others leave.
fn TableCache.lengthen(edit self, at: Size) {
  require at < @slots.size
  claim before Table.lengthen(table, limit) {
    (old @slots).sum(slot => slot.bytes()) - table.bytes() + limit <= old @max_bytes
  }

  spare_bytes = @spare_bytes()
  edit slot = @slots[at]
  edit table = slot.table else panic("the slot has a table")
  table.lengthen(slot.room + spare_bytes)
  slot.room = max(slot.room, table.bytes())
}
