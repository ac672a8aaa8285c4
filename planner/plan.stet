// A plan for one spiral, and the questions that a caller can ask of it.
part of refill

pub data Plan {
  forecast: Forecast,
  load_end: End,
  findings: List<Finding>,  // one for each item that was in the spiral, from front to back
  added: List<Date>,        // the fresh items to load, from front to back
  leftover: List<Lot>,      // the fresh stock that stays with the driver
  shortfall: Size = 0,      // how many items the spiral is left below its `min_items`
}

// Returns what's in the spiral when the driver leaves, from front to back.
pub fn Plan.contents(self) -> List<Date> {
  // The other claims are about this list, so these say what's in it without calling any code.
  claim result.size == count_kept(@findings) + @added.size
  claim match @load_end {
    :front => result[..@added.size] == @added and keeps_in_order(@findings, @added.size, result)
    :back => keeps_in_order(@findings, 0, result) and result[count_kept(@findings)..] == @added
  }

  match @load_end {
    :front => @added + kept(@findings)
    :back => kept(@findings) + @added
  }
}

// Returns the fresh items in the order that the driver puts them in. At the front, the first one in
// ends up deepest.
pub fn Plan.loading_order(self) -> List<Date> {
  match @load_end {
    :front => @added.reversed()
    :back => @added
  }
}

pub spec fn Plan.counts(self) -> Counts {
  Counts { kept: count_kept(@findings), added: @added.size }
}

// The number of fresh items that go in front of the old ones.
pub spec fn Plan.fresh_ahead(self) -> Int {
  if @load_end == :front { @added.size } else { 0 }
}

// The number of old items that stay in front of the fresh ones.
pub spec fn Plan.kept_ahead(self) -> Int {
  if @load_end == :front { 0 } else { count_kept(@findings) }
}

// The size of `contents()`, without building the list.
fn Plan.item_count(self) -> Size {
  claim result == count_kept(@findings) + @added.size

  @findings.size - @pulled_count() + @added.size
}

pub fn Plan.pulled_count(self) -> Size {
  claim result + count_kept(@findings) == @findings.size

  @findings.count(finding => finding.verdict != :keep)
}

// Returns how many sales an empty spiral is expected to miss, through the day of the next visit.
pub fn Plan.missed_sales(self) -> i128 {
  claim result == max(@forecast.expected_sales() - count_kept(@findings) - @added.size, 0)

  max(@forecast.demand() - @item_count(), 0)
}

// Returns how many items last until the next visit, but are too far back to sell before their date.
pub fn Plan.at_risk_count(self) -> Size {
  claim if @contents() returns contents {
    result == range_list(0, contents.size).count(at => @forecast.is_at_risk(at + 1, contents[at]))
  }

  contents = @contents()
  var count = 0
  for at, expires in contents {
    if @forecast.outlook(at + 1, expires) == :waits { count += 1 }
  }

  count
}

// Returns how many items, kept or added, are dated before the day of the next visit. Each is safe
// only if it sells in time.
pub fn Plan.must_sell_count(self) -> Size {
  spec visit = @forecast.visit
  claim if @contents() returns contents {
    result == contents.count(expires => expires.day_number() < visit.next.day_number())
  }

  // The harm: with nothing to warn of, no item is past its date on any morning up to the next
  // visit, even if none is sold.
  claim if result == 0 and @contents() returns contents {
    every day in visit.today.day_number()..=visit.next.day_number() {
      every expires in contents { expires.day_number() >= day }
    }
  }

  @contents().count(expires => expires < @forecast.visit.next)
}

// Why a plan leaves a spiral below its minimum. It gives the first of these that's true.
pub type ShortfallReason =
  | old_item_in_the_way  // It's loaded at the front, and a kept item isn't safe one place back.
  | out_of_stock         // No fresh item is left over, or none was given.
  | stock_wont_sell      // The fresh stock that's left wouldn't safely sell in time.

// Returns none if the spiral isn't left below its minimum.
pub fn Plan.shortfall_reason(self) -> ShortfallReason? {
  spec is_blocked =
    @load_end == :front and not keeps_only_safe(@findings, @added.size + 1, @forecast)

  claim never panics
  claim (result is none) == (@shortfall == 0)
  claim if result is some(reason) {
    (reason == :old_item_in_the_way) == is_blocked
      and (reason == :out_of_stock)
        == (not is_blocked and every lot in @leftover { lot.count == 0 })
  }

  if @shortfall == 0 { return none }

  one_more = @added.size + 1
  if @load_end == :front and room_in_front(@findings, one_more, @forecast) < one_more {
    return :old_item_in_the_way
  }

  if @leftover.any(lot => lot.count > 0) { :stock_wont_sell } else { :out_of_stock }
}
