part of presses

// Only the latest verdict's own floor can change.
proof fn one_more_verdict(earlier: [Verdict], all: [Verdict], last: Verdict) {
  require all == earlier + [last]
  claim every floor: Size {
    is_here = last.press.floor == floor
    is_canceled = is_here and last.answer is :canceled(_)
    was_canceled(floor, all, 0) == (was_canceled(floor, earlier, 0) or is_canceled)
      and is_still_called(floor, all)
        == ((is_still_called(floor, earlier) and not is_canceled)
          or (is_here and last.answer is :accepted(_)))
  }
}

proof fn one_more_link(initial: Journey, earlier: [Verdict], all: [Verdict], last: Verdict) {
  require every verdict in earlier { verdict.press.is_within(verdict.before) }
  require all == earlier + [last], last.before == left_by(initial, earlier)
  require every index, verdict in earlier { verdict.before == left_by(initial, earlier[..index]) }
  claim every index, verdict in all { verdict.before == left_by(initial, all[..index]) }
}

proof fn inserted_in_order(presses: [Press], press: Press) {
  require are_in_order(presses)

  spec before = presses.filter(it => it.time <= press.time)
  spec after = presses.filter(it => it.time > press.time)
  claim are_in_order(before + [press] + after)
}
