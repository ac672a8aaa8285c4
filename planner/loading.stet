// Makes the plan for a refill whose size has been chosen, at each end.
part of refill

// Puts fresh items behind the kept ones, until the spiral holds `limit` or no more would sell.
fn add_at_back(spiral: Spiral, stock: [Lot], limit: Size, forecast: Forecast) -> Plan {
  proved require spiral.load_end == :back
  claim every at, expires in result.contents() { forecast.is_safe(at + 1, expires) }

  findings = inspect(spiral.items, 0, forecast)
  ahead = kept(findings).size
  room = max(limit - ahead, 0)  // The kept items may be above the cover.
  fresh = select(stock, ahead, room, forecast)
  assemble(spiral, findings, fresh, forecast)
}

// Puts up to `count` fresh items in front, and judges the old ones again behind them.
fn add_in_front(spiral: Spiral, stock: [Lot], count: Size, forecast: Forecast) -> Plan {
  proved require spiral.load_end == :front
  claim result.counts() == in_front(spiral, result.added.size, forecast)
  claim result.findings.size == spiral.items.size and result.forecast == forecast
  claim result.added.size <= count and result.load_end == :front
  claim forecast.all_sell(0, result.added)
  claim every at, expires in result.contents() { forecast.is_safe(at + 1, expires) }
  claim if count > 0 and has_one_to_sell(stock, 0, forecast) { result.added.size > 0 }
  claim result.added.size == count or sells_at_most(stock, 0, result.added.size, forecast)

  fresh = select(stock, 0, count, forecast)
  findings = inspect(spiral.items, fresh.added.size, forecast)
  assemble(spiral, findings, fresh, forecast)
}

fn assemble(
  spiral: Spiral,
  take findings: List<Finding>,
  take fresh: Selection,
  forecast: Forecast,
) -> Plan {
  item_count = findings.count(finding => finding.verdict == :keep) + fresh.added.size
  Plan {
    forecast,
    load_end: spiral.load_end,
    findings,
    added: fresh.added,
    leftover: fresh.leftover,
    shortfall: max(spiral.min_items - item_count, 0),
  }
}
