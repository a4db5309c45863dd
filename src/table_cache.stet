// Keeps tables from one question to the next, within a memory allowance.

import ./carries { Addition }
import ./factorials { Shape, Table }
import ./parts { Parts }

// The tables for one answer would take more than the allowance. None of them was built.
pub data TablesTooLarge { needed_bytes: i128, max_table_bytes: Size }

pub TablesTooLarge is Shown {
  fn text(self) -> Text {
    "the tables need {@needed_bytes} bytes, but max_table_bytes is {@max_table_bytes}"
  }
}

pub type TableCache { pub readonly max_bytes: Size, tables: List<Table> }
  claim @tables.sum(held => room_for(held)) <= @max_bytes

// A table keeps the room that it was built in, and takes more if it's lengthened.
fn room_for(table: Table) -> i128 { max(table.shape.bytes(), table.bytes()) }

pub fn TableCache.new(max_bytes: Size) -> TableCache {
  claim result.max_bytes == max_bytes and result.bytes() == 0

  TableCache { max_bytes, tables: [] }
}

// Returns what the tables really hold.
pub fn TableCache.bytes(self) -> Size {
  claim result <= @max_bytes
  claim result == @tables.sum(held => held.bytes())

  @tables.sum(held => held.bytes())
}

// What the tables for one answer count against the allowance. A prime may need none.
pub spec fn planned_bytes(shapes: [Shape?]) -> Int {
  shapes.sum(shape => if shape is some(wanted) { wanted.bytes() } else { 0 })
}

// Builds whatever is missing, so that `get` finds a table for each of these shapes.
pub inline fn TableCache.prepare(edit self, shapes: [Shape?]) fails TablesTooLarge {
  // What's in the cache has no say in a refusal, and a refusal changes nothing.
  claim fails == (planned_bytes(shapes) > @max_bytes)
  claim if fails { identical(self, old self) and Table.new never called }
  claim @max_bytes == old @max_bytes

  // Every table that was asked for is there, and no other is built.
  claim if succeeds {
    every shape in shapes {
      if shape is some(wanted) { @has(wanted) }
    }
  }

  claim every Table.new(shape) returned _ { shapes.has(some(shape)) }

  // Most questions are far inside the allowance, and a quick bound shows that.
  var bound = i128(0), has_all = true
  for at, shape in shapes {
    invariant bound >= planned_bytes(shapes[..at])
    invariant if has_all {
      every done in shapes[..at] {
        if done is some(wanted) { @has(wanted) }
      }
    }

    wanted = shape else continue
    bound += wanted.plain_bytes()
    if @get(wanted) is none { has_all = false }
  }

  if bound > @max_bytes { check_need(shapes, @max_bytes) }
  if not has_all {
    wanted = shapes.filter_map(shape => shape)
    proof plan_is_total(shapes)
    @build_missing(wanted)
  }
}

fn check_need(shapes: [Shape?], max_bytes: Size) fails TablesTooLarge {
  needed_bytes = shapes.sum(shape => if shape is some(wanted) { wanted.bytes() } else { 0 })
  if needed_bytes > max_bytes {
    fail TablesTooLarge { needed_bytes, max_table_bytes: max_bytes }
  }
}

proof fn plan_is_total(shapes: [Shape?]) {
  claim shapes.filter_map(shape => shape).sum(shape => shape.bytes()) == planned_bytes(shapes)
}

spec fn TableCache.has(self, shape: Shape) -> Bool {
  any held in @tables { held.shape.covers(shape) }
}

fn TableCache.build_missing(edit self, shapes: [Shape]) {
  proved require shapes.sum(shape => shape.bytes()) <= @max_bytes
  claim @max_bytes == old @max_bytes
  claim every shape in shapes { @has(shape) }
  claim never uses Table.new except [build_beside]
  claim every Table.new(shape) returned _ { shapes.has(shape) }

  // Old tables are dropped before new ones are built, so the allowance holds in between too.
  var missing = shapes.filter(shape => @get(shape) is none)
  @tables.retain(held => not missing.any(shape => shape.covers(held.shape)))
  if @tables.sum(held => room_for(held)) + total_bytes(missing) > @max_bytes {
    @tables.clear()
    missing = shapes
  }

  for at, shape in missing {
    invariant @tables.sum(held => room_for(held)) + total_bytes(missing[at..]) <= @max_bytes
    invariant every wanted in shapes {
      (any held in @tables { held.shape.covers(wanted) })
        or (any later in missing[at..] { later.covers(wanted) })
    }

    table = build_beside(@tables, shape, @max_bytes)
    @tables.push(table)
  }
}

// Every table is built here, so there's room for it from the moment that it's begun.
inline fn build_beside(tables: [Table], shape: Shape, max_bytes: Size) -> Table {
  proved require tables.sum(held => room_for(held)) + shape.bytes() <= max_bytes

  Table(shape)
}

// Returns a table that can stand in for one of this shape.
pub inline fn TableCache.get(self, shape: Shape) -> read Table? {
  @tables.first_where(held => held.shape.covers(shape))
}

// Asks the table that `prepare` made sure of for this shape.
pub fn TableCache.ratio(edit self, shape: Shape, parts: Parts, addition: Addition) -> u64 {
  claim @max_bytes == old @max_bytes
  claim Table.new never called
  claim before Table.ratio(table, power, _, _) {
    power == shape.power and table.shape.can_answer_for(shape)
  }

  at = @tables.find_where(held => held.shape.covers(shape)) else panic("the table was prepared")
  if @tables[at].count_reads(addition) { @lengthen(at) }
  @tables[at].ratio(shape.power, parts, addition)
}

// A table may grow into its own room, and whatever the others leave.
fn TableCache.lengthen(edit self, at: Size) {
  room = @max_bytes - @tables.sum(held => room_for(held)) + room_for(@tables[at])
  @tables[at].lengthen(Size(room))
}

fn total_bytes(shapes: [Shape]) -> i128 { shapes.sum(shape => shape.bytes()) }
