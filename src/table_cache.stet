// Keeps tables from one question to the next, within a memory allowance.

import ./carries { Addition }
import ./factorials { Shape, Table }
import ./parts { Parts }

// The tables for one answer would take more than the allowance. None of them was built.
pub data TablesTooLarge { needed_bytes: i128, max_table_bytes: Size }

pub TablesTooLarge is Shown {
  fn text(self) -> Text {
    "the tables need {@needed_bytes} bytes, but max_table_bytes is {@max_table_bytes}"
  }
}

pub type TableCache { pub readonly max_bytes: Size, tables: List<Table> }
  claim @tables.sum(held => held.shape.bytes()) <= @max_bytes

pub fn TableCache.new(max_bytes: Size) -> TableCache { TableCache { max_bytes, tables: [] } }

pub fn TableCache.bytes(self) -> Size {
  claim result <= @max_bytes

  Size(@tables.sum(held => held.shape.bytes()))
}

// Builds whatever is missing, so that `get` finds a table for each of these shapes.
pub fn TableCache.prepare(edit self, shapes: [Shape]) fails TablesTooLarge {
  // What's in the cache has no say in a refusal, and a refusal changes nothing.
  claim fails == (shapes.sum(shape => shape.bytes()) > @max_bytes)
  claim if fails { identical(self, old self) and Table.new never called }
  claim @max_bytes == old @max_bytes

  needed_bytes = total_bytes(shapes)
  if needed_bytes > @max_bytes {
    fail TablesTooLarge { needed_bytes, max_table_bytes: @max_bytes }
  }

  var missing = shapes.filter(shape => @get(shape) is none)
  if missing.is_empty() { return }

  // Old tables are dropped before new ones are built, so the allowance holds in between too.
  @tables.retain(held => not missing.any(shape => shape.covers(held.shape)))
  if @tables.sum(held => held.shape.bytes()) + total_bytes(missing) > @max_bytes {
    @tables.clear()
    missing = shapes
  }

  for at, shape in missing {
    invariant @tables.sum(held => held.shape.bytes()) + total_bytes(missing[at..]) <= @max_bytes

    @tables.push(Table(shape))
  }
}

// Returns a table that can stand in for one of this shape.
pub inline fn TableCache.get(self, shape: Shape) -> read Table? {
  @tables.first_where(held => held.shape.covers(shape))
}

// Asks the table that `prepare` made sure of for this shape.
pub fn TableCache.ratio(edit self, shape: Shape, parts: Parts, addition: Addition) -> u64 {
  at = @tables.find_where(held => held.shape.covers(shape)) else panic("the table was prepared")
  @tables[at].ratio(shape.power, parts, addition)
}

fn total_bytes(shapes: [Shape]) -> i128 { shapes.sum(shape => shape.bytes()) }
