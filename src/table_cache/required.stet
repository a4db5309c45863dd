// Gets the tables that a question has to have, at the cost of any that are kept.

part of table_cache

// Builds whatever is missing, so that `get` finds a table for each of these shapes.
pub inline fn TableCache.prepare(edit self, shapes: [Shape?]) fails TablesTooLarge {
  // What's in the cache has no say in a refusal, and a refusal changes nothing.
  claim fails == (planned_bytes(shapes) > @max_bytes)
  claim if fails { identical(self, old self) and Table.new never called }
  claim if fails TablesTooLarge(refusal) { refusal.needed_bytes == planned_bytes(shapes) }
  claim @max_bytes == old @max_bytes

  // A table is there for each shape that was asked for, and none is built that serves no such
  // shape.
  claim if succeeds {
    every shape in shapes {
      if shape is some(wanted) { @has(wanted) }
    }
  }

  claim every Table.new(built) returned _ {
    any shape in shapes { shape is some(wanted) and built.covers(wanted) }
  }

  // Nothing is built if the kept tables will do.
  claim if every shape in shapes {
    if shape is some(wanted) { (old self).has(wanted) }
  } {
    Table.new never called
  }

  if @refusal(shapes) is some(refusal) { fail refusal }
  if shapes.any(shape => shape is some(wanted) and @get(wanted) is none) {
    wanted = shapes.filter_map(shape => shape)
    proof plan_is_total(shapes)
    @build_missing(wanted)
  }
}

spec fn TableCache.has_room_for(self, shape: Shape) -> Bool {
  any slot in @slots { slot.shape().covers(shape) }
}

fn TableCache.build_missing(edit self, shapes: [Shape]) {
  proved require shapes.sum(shape => shape.bytes()) <= @max_bytes
  claim @max_bytes == old @max_bytes
  claim every shape in shapes { @has(shape) }
  claim never uses Table.new except [TableCache.build]
  claim every Table.new(built) returned _ {
    any shape in shapes { built.covers(shape) }
  }

  @make_room(shapes)
  for at, shape in shapes {
    invariant every done in shapes[..at] { @has(done) }
    invariant every wanted in shapes { @has_room_for(wanted) }

    if @get(shape) is none { @build_required(shape) }
  }
}

// Old tables are dropped before new ones are built, so the allowance holds in between too.
fn TableCache.make_room(edit self, shapes: [Shape]) {
  proved require shapes.sum(shape => shape.bytes()) <= @max_bytes
  claim @max_bytes == old @max_bytes
  claim every shape in shapes { @has_room_for(shape) }

  var missing = @give_way_to(shapes)
  if not @has_spare_for(missing) {
    // These go first, or else a short coefficient could crowd out the others.
    @slots.retain(slot => not slot.is_optional)
    missing = @give_way_to(shapes)
  }

  if not @has_spare_for(missing) {
    // Room is kept for the earlier questions too if it can be, or else asking them in turn would
    // rebuild tables forever. A table that this question doesn't need is left until one does.
    missing = merge(@slots.map(slot => slot.needed) + shapes)
    if total_bytes(missing) > @max_bytes { missing = shapes }
    @slots.clear()
  }

  for at, shape in missing {
    invariant @slots.sum(slot => slot.room) + total_bytes(missing[at..]) <= @max_bytes
    invariant every wanted in shapes {
      (any slot in @slots { slot.shape().covers(wanted) })
        or (any later in missing[at..] { later.covers(wanted) })
    }

    @slots.push(Slot(shape))
  }
}

// Returns the shapes that have no room yet, and frees the slots that those will stand in for.
fn TableCache.give_way_to(edit self, shapes: [Shape]) -> List<Shape> {
  claim @max_bytes == old @max_bytes
  claim every shape in shapes {
    @has_room_for(shape) or result.any(other => other.covers(shape))
  }

  missing = shapes.filter(shape => not @slots.any(slot => slot.shape().covers(shape)))
  @drop_covered_by(missing)
  missing
}

// Returns shapes that cover all of these, with one in place of two wherever that takes no more.
fn merge(shapes: [Shape]) -> List<Shape> {
  claim every shape in shapes {
    any kept in result { kept.covers(shape) }
  }

  var merged = List<Shape>()
  for done, shape in shapes {
    invariant every earlier in shapes[..done] {
      any kept in merged { kept.covers(earlier) }
    }

    var latest = shape
    while merged.find_where(other => latest.merged_with(other) is not none) is some(at) {
      invariant every earlier in shapes[..=done] {
        latest.covers(earlier) or any kept in merged { kept.covers(earlier) }
      }

      decreases merged.size

      latest = latest.merged_with(merged.remove(at)) else panic("they were found to merge")
    }

    merged.push(latest)
  }

  merged
}

// Builds the table that has room set aside for this shape. The spare room is shared with every slot
// that has no table yet, even if this question doesn't need it.
fn TableCache.build_required(edit self, shape: Shape) {
  proved require not @has(shape)
  claim @max_bytes == old @max_bytes and @has(shape)
  claim every Table.new(built) returned _ { built.covers(shape) }

  at = @slots.find_where(slot => slot.shape().covers(shape)) else panic("room was made for it")
  var spare_bytes = @spare_bytes()
  unbuilt_count = @slots.count(slot => slot.table is none)
  @build(at, round_up_in_share(@slots[at].needed, edit spare_bytes, unbuilt_count))
}
