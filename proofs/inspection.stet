// How the findings for one spiral compare, behind different numbers of fresh items.
part of inspection

// With more in front, as many old items stay just if all those that were kept are still safe.
internal proof fn more_in_front_keeps_as_many(
  findings: [Finding],
  items: [Date],
  ahead: Int,
  more_ahead: Int,
  size: Int,
  forecast: Forecast,
) {
  spec lost = count_kept(findings[..size]) - most_kept(items[..size], more_ahead, forecast)

  require 0 <= size <= findings.size, findings.size == items.size, ahead <= more_ahead
  require findings.map(finding => finding.expires) == items
  require pulls_only_unsafe(findings, ahead, forecast), keeps_only_safe(findings, ahead, forecast)
  decreases size

  claim 0 <= lost <= more_ahead - ahead
  claim (lost == 0) == keeps_only_safe(findings[..size], more_ahead, forecast)

  if size > 0 {
    more_in_front_keeps_as_many(findings, items, ahead, more_ahead, size - 1, forecast)
  }
}

// Over the first `size` items, the refill with more in front never keeps more. Once it has pulled
// an item that the other keeps, it never catches up.
internal proof fn keeping_as_many_keeps_the_same(
  ours: [Finding],
  our_ahead: Int,
  theirs: [Finding],
  their_ahead: Int,
  size: Int,
  forecast: Forecast,
) {
  spec lead = count_kept(ours[..size]) - count_kept(theirs[..size])

  require 0 <= size <= ours.size, ours.size == theirs.size
  require every at in 0..ours.size { ours[at].expires == theirs[at].expires }
  require pulls_only_unsafe(ours, our_ahead, forecast), keeps_only_safe(ours, our_ahead, forecast)
  require pulls_only_unsafe(theirs, their_ahead, forecast)
  require keeps_only_safe(theirs, their_ahead, forecast)
  decreases size

  claim min(their_ahead - our_ahead, 0) <= lead <= max(their_ahead - our_ahead, 0)
  claim if lead == 0 { pull_the_same(ours[..size], theirs[..size]) }

  if size > 0 {
    keeping_as_many_keeps_the_same(ours, our_ahead, theirs, their_ahead, size - 1, forecast)
  }
}
