// Tops up a plan that falls short of the spiral's minimum.
part of refill

// Fills the spiral as near to its minimum as it can, and still keeps all that `usual` does. So a
// top-up costs nothing: no good item is thrown away for the sake of looks.
fn top_up(usual: Plan, spiral: Spiral, stock: [Lot], forecast: Forecast) -> Plan {
  spec before = usual.counts()
  spec after = result.counts()

  proved require usual.is_sound(Spiral { ..spiral, min_items: 0 }, stock, forecast)
  proved require before.kept + before.added < spiral.min_items
  claim result.is_sound(spiral, stock, forecast)
  claim every at, expires in result.contents() { forecast.is_safe(at + 1, expires) }
  claim if spiral.load_end == :back {
    room = spiral.min_items - after.kept
    passes_over_none(result.added, result.leftover, after.kept, room, forecast)
  }

  claim after.kept == before.kept and before.added <= after.added <= spiral.min_items - after.kept
  claim after.kept + after.added == spiral.min_items
    or has_no_room_for_more(after, spiral, stock, forecast)

  match spiral.load_end {
    :front => {
      wanted = spiral.min_items - kept(usual.findings).size
      room = room_in_front(usual.findings, wanted, forecast)
      topped_up = add_in_front(spiral, stock, room, forecast)
      spec added = topped_up.added.size
      spec items = spiral.items

      // The kept items are safe behind this many. If `room` is what stopped it, one more is too
      // many.
      proof more_in_front_keeps_as_many(
        usual.findings, items, before.added, added, items.size, forecast,
      )
      proof more_in_front_keeps_as_many(
        usual.findings,
        items,
        before.added,
        added + 1,
        items.size,
        forecast,
      )
      topped_up
    }
    :back => {
      topped_up = add_at_back(spiral, stock, spiral.min_items, forecast)
      proof is_no_longer(usual.added, stock, before.kept, topped_up.added.size, forecast)
      topped_up
    }
  }
}
