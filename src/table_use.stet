// Decides how a coefficient uses the tables that were planned for it. Most have to have them. A
// short one can multiply its few factors instead (see short.stet), so it's never refused, and it
// only uses a table where that's quicker.

import ./carries { Addition }
import ./factorials { Shape, Table }
import ./parts { Parts }
import ./short
import ./table_cache { TableCache, TablesTooLarge, planned_bytes }

pub type TableUse = required | where_quicker | ruled_out

// Returns how this coefficient uses its tables, once the cache has built any that it's going to.
// The lists have an item for each prime.
pub inline fn arrange(
  parts: Parts,
  additions: [Addition],
  shapes: [Shape?],
  edit tables: TableCache,
) -> TableUse fails TablesTooLarge {
  claim tables.max_bytes == (old tables).max_bytes
  claim fails == (planned_bytes(shapes) > tables.max_bytes and not parts.has_short_coefficient)
  claim if succeeds { (result is :required) == not parts.has_short_coefficient }
  claim if parts.has_short_coefficient { tables.serves_all_of(old tables) }
  claim if planned_bytes(shapes) > tables.max_bytes {
    identical(tables, old tables) and Table.new never called and (fails or result is :ruled_out)
  }

  claim every Table.new(built) returned _ {
    any shape in shapes { shape is some(wanted) and built.covers(wanted) }
  }

  if not parts.has_short_coefficient {
    tables.prepare(shapes)
    return :required
  }

  if tables.refusal(shapes) is not none { return :ruled_out }
  offer_missing(parts, additions, shapes, edit tables)
  :where_quicker
}

// Offers the cache whichever of a short coefficient's tables are missing, and would save it time.
inline fn offer_missing(
  parts: Parts,
  additions: [Addition],
  shapes: [Shape?],
  edit tables: TableCache,
) {
  claim tables.max_bytes == (old tables).max_bytes and tables.serves_all_of(old tables)

  // A table is only built for a shape that the kept ones don't serve.
  claim every Table.new(built) returned _ {
    any shape in shapes {
      shape is some(wanted) and built.covers(wanted) and not (old tables).has(wanted)
    }
  }

  var missing = List<Shape>(), time_saved = 0
  for at, addition in additions {
    invariant every wanted in missing { shapes.has(some(wanted)) and not tables.has(wanted) }

    shape = shapes[at] else continue
    if tables.get(shape) is not none { continue }
    saved = short.finding_time(parts, addition) - shape.reading_time(addition.window_count())
    if saved > 0 {
      missing.push(shape)
      time_saved += saved
    }
  }

  if not missing.is_empty() { tables.offer(missing, time_saved) }
}

// Returns whether one prime's unit should come from a table for this shape.
pub inline fn TableUse.reads_table(
  self,
  parts: Parts,
  addition: Addition,
  shape: Shape,
  tables: TableCache,
) -> Bool {
  match self {
    :required => true
    :where_quicker => tables.get(shape) is some(table)
      and table.reading_time(addition.window_count()) < short.finding_time(parts, addition)
    :ruled_out => false
  }
}
