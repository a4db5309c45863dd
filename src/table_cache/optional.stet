// Builds tables that a short coefficient can do without, at no cost to what the kept ones serve.

part of table_cache

// Notes that these missing tables would have saved a short coefficient this much time, and builds
// them once the time that has been lost would pay for that. So a series takes at most about twice
// as long as it would with no tables, or with them from the start.
pub fn TableCache.offer(edit self, missing: [Shape], time_saved: Int) {
  claim @max_bytes == old @max_bytes and @serves_all_of(old self)
  claim never uses Table.new except [TableCache.build]
  claim every Table.new(built) returned _ {
    any shape in missing { built.covers(shape) }
  }

  var shapes = copy missing, spare = @spare_beside(missing)
  if spare < 0 {
    shapes = missing.map(shape => @widened(shape))
    spare = @spare_beside(shapes)
    if spare < 0 { return }
  }

  // Room that's only set aside is given up if it has to be, but never for rounding up.
  set_aside = @slots.sum(slot => if slot.table is none { slot.room } else { 0 })
  longer = rounded_up(shapes, Size(max(0, spare - set_aside)))
  building_time = longer.sum(shape => shape.building_time())
  @credit += time_saved
  if @credit < building_time { return }
  @credit -= building_time
  proof more_are_covered(@slots, shapes, longer)
  @build_optional(longer)
}

// Returns what these would leave of the allowance, beside the tables that they can't stand in for.
fn TableCache.spare_beside(self, shapes: [Shape]) -> i128 {
  @max_bytes - total_bytes(shapes) - @slots.sum(slot => slot.room_kept_beside(shapes))
}

fn Slot.room_kept_beside(self, shapes: [Shape]) -> Size {
  if @table is none or @is_covered_by(shapes) { 0 } else { @room }
}

// Returns a shape that also covers the kept tables, wherever that takes no more room. Unlike
// `merge`, it tries each just once. Missing a join only leaves a table unbuilt, which is always
// safe here.
fn TableCache.widened(self, shape: Shape) -> Shape {
  claim result.covers(shape)

  var wider = shape
  for slot in @slots {
    if slot.table is some(table) { wider = wider.merged_with(table.shape) else wider }
  }

  wider
}

// These are all rounded up before any is built, since their sizes decide whether they pay.
fn rounded_up(shapes: [Shape], spare_bytes: Size) -> List<Shape> {
  claim result.size == shapes.size and total_bytes(result) <= total_bytes(shapes) + spare_bytes
  claim every at, shape in shapes { result[at].covers(shape) }

  var longer = List<Shape>(), left = spare_bytes
  for at, shape in shapes {
    invariant longer.size == at
      and total_bytes(longer) + left <= total_bytes(shapes[..at]) + spare_bytes

    longer.push(round_up_in_share(shape, edit left, shapes.size - at))
  }

  longer
}

// The tables that these stand in for are dropped first, and no others.
fn TableCache.build_optional(edit self, shapes: [Shape]) {
  proved require @slots.sum(slot => slot.room_kept_beside(shapes))
      + shapes.sum(shape => shape.bytes())
    <= @max_bytes
  claim @max_bytes == old @max_bytes and @serves_all_of(old self)
  claim every Table.new(built) returned _ { shapes.has(built) }

  proof kept_room_is_left(@slots, shapes)
  @drop_covered_by(shapes)
  if not @has_spare_for(shapes) { @slots.retain(slot => slot.table is not none) }
  for at, shape in shapes {
    invariant @slots.sum(slot => slot.room) + total_bytes(shapes[at..]) <= @max_bytes
    invariant every slot in old @slots {
      slot.table is none or @has(slot.shape()) or slot.is_covered_by(shapes[at..])
    }

    @slots.push(Slot(shape, is_optional: true))
    @build(@slots.size - 1, shape)
  }
}
