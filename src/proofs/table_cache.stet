// Lemmas about the room that a cache's slots take.

part of table_cache

proof fn plan_is_total(shapes: [Shape?]) {
  claim shapes.filter_map(shape => shape).sum(shape => shape.bytes()) == planned_bytes(shapes)
}

proof fn others_fit_their_room(slots: [Slot], at: Int) {
  require 0 <= at < slots.size
  claim slots.sum(slot => slot.bytes()) - slots[at].bytes()
    <= slots.sum(slot => slot.room) - slots[at].room
}

proof fn more_are_covered(slots: [Slot], shapes: [Shape], longer: [Shape]) {
  require longer.size == shapes.size, every at, shape in shapes { longer[at].covers(shape) }
  claim slots.sum(slot => slot.room_kept_beside(longer))
    <= slots.sum(slot => slot.room_kept_beside(shapes))
}

proof fn kept_room_is_left(slots: [Slot], shapes: [Shape]) {
  spec uncovered = slots.filter(slot => not slot.is_covered_by(shapes))

  claim uncovered.filter(slot => slot.table is not none).sum(slot => slot.room)
    == slots.sum(slot => slot.room_kept_beside(shapes))
}
