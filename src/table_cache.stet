// Keeps tables from one question to the next, within a memory allowance. A question that has to
// have its tables calls `prepare`, and a short coefficient, which can do without, calls `offer`.

import ./carries { Columns, IntParts }
import ./factorials { Shape, Table }
import ./modular { Positive }
import ./words { Radix }

// The tables for one answer would take more than the allowance. None of them was built.
pub data TablesTooLarge { needed_bytes: i128, max_table_bytes: Size }

pub TablesTooLarge is Shown {
  fn text(self) -> Text {
    "the tables need {@needed_bytes} bytes, but max_table_bytes is {@max_table_bytes}"
  }
}

// A larger allowance counts as this, so that "no limit" still refuses what no machine could hold.
const max_allowance = 1 << 40

pub type TableCache {
  pub readonly max_bytes: Size,
  slots: List<Slot>,

  // Tables would have saved short coefficients this much time, which hasn't been spent on one yet.
  credit: i128 = 0,
}
  claim @slots.sum(slot => slot.room) <= @max_bytes <= 1 << 40

// A part of the allowance, which is set aside for one table before that's built. It starts as what
// `needed` takes, and grows if the table is rounded up or lengthened. An *optional* table is one
// that was built for a short coefficient, which could do without it.
type Slot { needed: Shape, room: Size, table: Table? = none, is_optional: Bool = false }
  claim @needed.bytes() <= @room and @bytes() <= @room
  claim if @table is some(table) { table.shape.covers(@needed) } else { @room == @needed.bytes() }

fn Slot.new(needed: Shape, is_optional: Bool = false) -> Slot {
  claim result.needed == needed and result.room == needed.bytes() and result.table is none

  Slot { needed, room: Size(needed.bytes()), is_optional }
}

fn Slot.bytes(self) -> Size { @table?.bytes() else 0 }

// Returns the shape that its table has, or will at least have.
inline fn Slot.shape(self) -> Shape { @table?.shape else @needed }

inline fn Slot.can_answer(self, shape: Shape) -> Bool {
  @table is some(table) and table.shape.covers(shape)
}

fn Slot.is_covered_by(self, shapes: [Shape]) -> Bool { shapes.any(shape => shape.covers(@shape())) }

fn Slot.room_kept_beside(self, shapes: [Shape]) -> Size {
  if @table is none or @is_covered_by(shapes) { 0 } else { @room }
}

// So the tables' real entries fit too.
pub proof fn entries_fit_allowance(cache: TableCache) {
  claim cache.slots.sum(slot => slot.bytes()) <= cache.max_bytes
}

pub fn TableCache.new(max_bytes: Size) -> TableCache {
  claim result.max_bytes == min(max_bytes, 1 << 40) and result.bytes() == 0

  TableCache { max_bytes: min(max_bytes, max_allowance), slots: [] }
}

// Returns what the tables really hold.
pub fn TableCache.bytes(self) -> Size {
  claim result <= @max_bytes
  claim result == @slots.sum(slot => slot.bytes())

  @slots.sum(slot => slot.bytes())
}

// Returns how much of the allowance isn't set aside.
fn TableCache.spare_bytes(self) -> Size { @max_bytes - @slots.sum(slot => slot.room) }

// What the tables for one answer count against the allowance. A prime may need none.
pub spec fn planned_bytes(shapes: [Shape?]) -> Int {
  shapes.sum(shape => if shape is some(wanted) { wanted.bytes() } else { 0 })
}

// Returns the refusal, if the tables for one answer are over the allowance. What's kept has no say.
pub inline fn TableCache.refusal(self, shapes: [Shape?]) -> TablesTooLarge? {
  claim (result is none) == (planned_bytes(shapes) <= @max_bytes)
  claim if result is some(refusal) { refusal.needed_bytes == planned_bytes(shapes) }

  // Most questions are far inside the allowance, and a quick bound shows that.
  if sum_over(shapes, shape => shape.plain_bytes()) <= @max_bytes { return none }
  needed_bytes = sum_over(shapes, shape => shape.bytes())
  if needed_bytes <= @max_bytes { return none }
  TablesTooLarge { needed_bytes, max_table_bytes: @max_bytes }
}

// Every question asks this, so it doesn't list the shapes for `total_bytes`, which would allocate.
inline fn sum_over(shapes: [Shape?], bytes_of: fn(Shape) -> i128) -> i128 {
  shapes.sum(shape => if shape is some(wanted) { bytes_of(wanted) } else { 0 })
}

// Builds whatever is missing, so that `get` finds a table for each of these shapes.
pub inline fn TableCache.prepare(edit self, shapes: [Shape?]) fails TablesTooLarge {
  // What's in the cache has no say in a refusal, and a refusal changes nothing.
  claim fails == (planned_bytes(shapes) > @max_bytes)
  claim if fails { identical(self, old self) and Table.new never called }
  claim if fails TablesTooLarge(refusal) { refusal.needed_bytes == planned_bytes(shapes) }
  claim @max_bytes == old @max_bytes

  // A table is there for each shape that was asked for, and none is built that serves no such
  // shape.
  claim if succeeds {
    every shape in shapes {
      if shape is some(wanted) { @has(wanted) }
    }
  }

  claim every Table.new(built) returned _ {
    any shape in shapes { shape is some(wanted) and built.covers(wanted) }
  }

  // Nothing is built if the kept tables will do.
  claim if every shape in shapes {
    if shape is some(wanted) { (old self).has(wanted) }
  } {
    Table.new never called
  }

  if @refusal(shapes) is some(refusal) { fail refusal }
  if shapes.any(shape => shape is some(wanted) and @get(wanted) is none) {
    wanted = shapes.filter_map(shape => shape)
    proof plan_is_total(shapes)
    @build_missing(wanted)
  }
}

proof fn plan_is_total(shapes: [Shape?]) {
  claim shapes.filter_map(shape => shape).sum(shape => shape.bytes()) == planned_bytes(shapes)
}

pub spec fn TableCache.has(self, shape: Shape) -> Bool {
  any slot in @slots { slot.can_answer(shape) }
}

// Whatever the other's tables could answer, one of these can.
pub spec fn TableCache.serves_all_of(self, other: TableCache) -> Bool {
  every shape: Shape {
    if other.has(shape) { @has(shape) }
  }
}

spec fn TableCache.has_room_for(self, shape: Shape) -> Bool {
  any slot in @slots { slot.shape().covers(shape) }
}

fn TableCache.build_missing(edit self, shapes: [Shape]) {
  proved require shapes.sum(shape => shape.bytes()) <= @max_bytes
  claim @max_bytes == old @max_bytes
  claim every shape in shapes { @has(shape) }
  claim never uses Table.new except [TableCache.build]
  claim every Table.new(built) returned _ {
    any shape in shapes { built.covers(shape) }
  }

  @make_room(shapes)
  for at, shape in shapes {
    invariant every done in shapes[..at] { @has(done) }
    invariant every wanted in shapes { @has_room_for(wanted) }

    if @get(shape) is none { @build_required(shape) }
  }
}

// Old tables are dropped before new ones are built, so the allowance holds in between too.
fn TableCache.make_room(edit self, shapes: [Shape]) {
  proved require shapes.sum(shape => shape.bytes()) <= @max_bytes
  claim @max_bytes == old @max_bytes
  claim every shape in shapes { @has_room_for(shape) }

  var missing = @give_way_to(shapes)
  if not @has_spare_for(missing) {
    // These go first, or else a short coefficient could crowd out the others.
    @slots.retain(slot => not slot.is_optional)
    missing = @give_way_to(shapes)
  }

  if not @has_spare_for(missing) {
    // Room is kept for the earlier questions too if it can be, or else asking them in turn would
    // rebuild tables forever. A table that this question doesn't need is left until one does.
    missing = merge(@slots.map(slot => slot.needed) + shapes)
    if total_bytes(missing) > @max_bytes { missing = shapes }
    @slots.clear()
  }

  for at, shape in missing {
    invariant @slots.sum(slot => slot.room) + total_bytes(missing[at..]) <= @max_bytes
    invariant every wanted in shapes {
      (any slot in @slots { slot.shape().covers(wanted) })
        or (any later in missing[at..] { later.covers(wanted) })
    }

    @slots.push(Slot(shape))
  }
}

// Returns the shapes that have no room yet, and frees the slots that those will stand in for.
fn TableCache.give_way_to(edit self, shapes: [Shape]) -> List<Shape> {
  claim @max_bytes == old @max_bytes
  claim every shape in shapes {
    @has_room_for(shape) or result.any(other => other.covers(shape))
  }

  missing = shapes.filter(shape => not @slots.any(slot => slot.shape().covers(shape)))
  @drop_covered_by(missing)
  missing
}

// Returns shapes that cover all of these, with one in place of two wherever that takes no more.
fn merge(shapes: [Shape]) -> List<Shape> {
  claim every shape in shapes {
    any kept in result { kept.covers(shape) }
  }

  var merged = List<Shape>()
  for done, shape in shapes {
    invariant every earlier in shapes[..done] {
      any kept in merged { kept.covers(earlier) }
    }

    var latest = shape
    while merged.find_where(other => latest.merged_with(other) is not none) is some(at) {
      invariant every earlier in shapes[..=done] {
        latest.covers(earlier) or any kept in merged { kept.covers(earlier) }
      }

      decreases merged.size

      latest = latest.merged_with(merged.remove(at)) else panic("they were found to merge")
    }

    merged.push(latest)
  }

  merged
}

// Builds the table that has room set aside for this shape.
fn TableCache.build_required(edit self, shape: Shape) {
  proved require not @has(shape)
  claim @max_bytes == old @max_bytes and @has(shape)
  claim every Table.new(built) returned _ { built.covers(shape) }

  at = @slots.find_where(slot => slot.shape().covers(shape)) else panic("room was made for it")
  var spare_bytes = @spare_bytes()
  unbuilt_count = @slots.count(slot => slot.table is none)
  @build(at, round_up_in_share(@slots[at].needed, edit spare_bytes, unbuilt_count))
}

// Notes that these missing tables would have saved a short coefficient this much time, and builds
// them once the time that has been lost would pay for that. So a series takes at most about twice
// as long as it would with no tables, or with them from the start.
pub fn TableCache.offer(edit self, missing: [Shape], time_saved: Int) {
  claim @max_bytes == old @max_bytes and @serves_all_of(old self)
  claim never uses Table.new except [TableCache.build]
  claim every Table.new(built) returned _ {
    any shape in missing { built.covers(shape) }
  }

  var shapes = copy missing, spare = @spare_beside(missing)
  if spare < 0 {
    shapes = missing.map(shape => @widened(shape))
    spare = @spare_beside(shapes)
    if spare < 0 { return }
  }

  // Room that's only set aside is given up if it has to be, but never for rounding up.
  set_aside = @slots.sum(slot => if slot.table is none { slot.room } else { 0 })
  longer = rounded_up(shapes, Size(max(0, spare - set_aside)))
  building_time = longer.sum(shape => shape.building_time())
  @credit += time_saved
  if @credit < building_time { return }
  @credit -= building_time
  proof more_are_covered(@slots, shapes, longer)
  @build_optional(longer)
}

// Rounds each shape up, with an equal share of the spare bytes.
fn rounded_up(shapes: [Shape], spare_bytes: Size) -> List<Shape> {
  claim result.size == shapes.size and total_bytes(result) <= total_bytes(shapes) + spare_bytes
  claim every at, shape in shapes { result[at].covers(shape) }

  var longer = List<Shape>(), left = spare_bytes
  for at, shape in shapes {
    invariant longer.size == at
      and total_bytes(longer) + left <= total_bytes(shapes[..at]) + spare_bytes

    longer.push(round_up_in_share(shape, edit left, shapes.size - at))
  }

  longer
}

// The tables that these stand in for are dropped first, and no others.
fn TableCache.build_optional(edit self, shapes: [Shape]) {
  proved require @slots.sum(slot => slot.room_kept_beside(shapes))
      + shapes.sum(shape => shape.bytes())
    <= @max_bytes
  claim @max_bytes == old @max_bytes and @serves_all_of(old self)
  claim every Table.new(built) returned _ { shapes.has(built) }

  proof kept_room_is_left(@slots, shapes)
  @drop_covered_by(shapes)
  if not @has_spare_for(shapes) { @slots.retain(slot => slot.table is not none) }
  for at, shape in shapes {
    invariant @slots.sum(slot => slot.room) + total_bytes(shapes[at..]) <= @max_bytes
    invariant every slot in old @slots {
      slot.table is none or @has(slot.shape()) or slot.is_covered_by(shapes[at..])
    }

    @slots.push(Slot(shape, is_optional: true))
    @build(@slots.size - 1, shape)
  }
}

// Returns what these would leave of the allowance, beside the tables that they can't stand in for.
fn TableCache.spare_beside(self, shapes: [Shape]) -> i128 {
  @max_bytes - total_bytes(shapes) - @slots.sum(slot => slot.room_kept_beside(shapes))
}

// Returns a shape that also covers the kept tables, wherever that takes no more room.
fn TableCache.widened(self, shape: Shape) -> Shape {
  claim result.covers(shape)

  var wider = shape
  for slot in @slots {
    if slot.table is some(table) { wider = wider.merged_with(table.shape) else wider }
  }

  wider
}

fn TableCache.has_spare_for(self, shapes: [Shape]) -> Bool { total_bytes(shapes) <= @spare_bytes() }

// Frees the slots that tables of these shapes will stand in for.
fn TableCache.drop_covered_by(edit self, shapes: [Shape]) {
  @slots.retain(slot => not slot.is_covered_by(shapes))
}

// Takes an equal share of the spare bytes for one of this many tables, and rounds it up within
// that. If one table took all that's spare, rising arguments would soon crowd the others again.
fn round_up_in_share(shape: Shape, edit spare_bytes: Size, table_count: Positive) -> Shape {
  share = spare_bytes / table_count
  spare_bytes -= share
  shape.rounded_up(Size(shape.bytes() + share))
}

// Builds a slot's table. Every table is built here, so there's room for it from the moment that
// it's begun.
fn TableCache.build(edit self, at: Size, shape: Shape) {
  proved require at < @slots.size and @slots[at].table is none and shape.covers(@slots[at].needed)
  proved require @slots[at].room <= shape.bytes() <= @slots[at].room + @spare_bytes()
  claim before Table.new(begun) {
    begun == shape and (old @slots).sum(slot => slot.bytes()) + begun.bytes() <= old @max_bytes
  }

  claim Table.new.calls.size == 1

  proof others_fit_their_room(@slots, at)
  @slots[at] = Slot { ..@slots[at], room: Size(shape.bytes()), table: Table(shape) }
}

// Returns a table that can stand in for one of this shape.
pub inline fn TableCache.get(self, shape: Shape) -> read Table? {
  slot = try @slots.first_where(slot => slot.can_answer(shape))
  slot.table
}

// Reads the table that serves this shape. There must be one, whether it was prepared or offered.
pub fn TableCache.read_ints(self, shape: Shape, ints: IntParts) -> u64 {
  claim Table.new never called
  claim before Table.read_ints(table, power, _) {
    power == shape.power and table.shape.can_answer_for(shape)
  }

  table = @get(shape) else panic("a kept table serves the shape")
  table.read_ints(shape.power, ints)
}

// The same, for long parts, whose reads may get the table lengthened.
pub fn TableCache.read_columns(edit self, shape: Shape, radix: Radix, columns: Columns) -> u64 {
  claim @max_bytes == old @max_bytes and @serves_all_of(old self)
  claim Table.new never called
  claim before Table.read_columns(table, power, _, _) {
    power == shape.power and table.shape.can_answer_for(shape)
  }

  at = @slots.find_where(slot => slot.can_answer(shape)) else panic("a kept table serves the shape")
  if edit @slots[at].table is some(table) and table.count_reads(radix, columns) { @lengthen(at) }
  table = @slots[at].table else panic("the slot has a table")
  table.read_columns(shape.power, radix, columns)
}

// A table may grow into its own room, and whatever the others leave.
fn TableCache.lengthen(edit self, at: Size) {
  require at < @slots.size
  claim before Table.lengthen(table, limit) {
    (old @slots).sum(slot => slot.bytes()) - table.bytes() + limit <= old @max_bytes
  }

  spare_bytes = @spare_bytes()
  edit slot = @slots[at]
  edit table = slot.table else panic("the slot has a table")
  table.lengthen(slot.room + spare_bytes)
  slot.room = max(slot.room, table.bytes())
}

proof fn others_fit_their_room(slots: [Slot], at: Int) {
  require 0 <= at < slots.size
  claim slots.sum(slot => slot.bytes()) - slots[at].bytes()
    <= slots.sum(slot => slot.room) - slots[at].room
}

proof fn more_are_covered(slots: [Slot], shapes: [Shape], longer: [Shape]) {
  require longer.size == shapes.size, every at, shape in shapes { longer[at].covers(shape) }
  claim slots.sum(slot => slot.room_kept_beside(longer))
    <= slots.sum(slot => slot.room_kept_beside(shapes))
}

proof fn kept_room_is_left(slots: [Slot], shapes: [Shape]) {
  spec uncovered = slots.filter(slot => not slot.is_covered_by(shapes))

  claim uncovered.filter(slot => slot.table is not none).sum(slot => slot.room)
    == slots.sum(slot => slot.room_kept_beside(shapes))
}

fn total_bytes(shapes: [Shape]) -> i128 { shapes.sum(shape => shape.bytes()) }
