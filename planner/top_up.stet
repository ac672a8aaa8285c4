// Tops up a plan that falls short of the spiral's minimum.
part of refill

// Fills the spiral as near to its minimum as it can, and still keeps all that `usual` does. So a
// top-up costs nothing: no good item is thrown away for the sake of looks.
fn top_up(usual: Plan, spiral: Spiral, stock: [Lot], forecast: Forecast) -> Plan {
  spec before = usual.counts()
  spec after = result.counts()

  proved require usual.is_sound(Spiral { ..spiral, min_items: 0 }, stock, forecast)
  proved require before.kept + before.added < spiral.min_items
  claim result.is_sound(spiral, stock, forecast)
  claim every at, expires in result.contents() { forecast.is_safe(at + 1, expires) }
  claim if spiral.load_end == :back {
    room = spiral.min_items - after.kept
    passes_over_none(result.added, result.leftover, after.kept, room, forecast)
  }

  claim after.kept == before.kept and before.added <= after.added <= spiral.min_items - after.kept
  claim after.kept + after.added == spiral.min_items
    or has_no_room_for_more(after, spiral, stock, forecast)

  topped_up = match spiral.load_end {
    :front => {
      wanted = spiral.min_items - kept(usual.findings).size
      room = room_in_front(usual.findings, wanted, forecast)
      add_in_front(spiral, stock, room, forecast)
    }
    :back => add_at_back(spiral, stock, spiral.min_items, forecast)
  }

  proof a_top_up_loses_nothing(usual, topped_up.added.size, spiral, stock, forecast)
  topped_up
}
