// How the page words the answer to a press.
import ./figures
import ./presses { Verdict }

fn floor_name(verdict: Verdict) -> Str {
  verdict.before.direct.building.floors[verdict.press.floor].name
}

// The sentence under the building. It stays on show, so it goes into the past tense once the car
// has left that floor.
pub fn advice(verdict: Verdict, has_left: Bool) -> Text {
  name = floor_name(verdict)
  verb = if has_left { "was" } else { "is" }
  match verdict.answer {
    :accepted(spare) =>
      "Accepted. The call at {name} came with {figures.seconds(spare)} s to spare."
    :too_late(by, overshoot) => "Refused. The call at {name} was {figures.seconds(by)} s late, so the car would overshoot by {overshoot.with_commas()} mm."
    :canceled(saves) =>
      "Canceled. The car won't stop at {name}, which saves {figures.seconds(saves)} s."
    :too_late_to_cancel(by) => "Refused. It was {figures.seconds(by)} s too late to cancel {name}, since the car was committed to that stop."
    :already_a_stop => "The car is already stopping at {name}."
    :standing_there => "The car {verb} at {name}."
    :not_on_the_way => "Refused. Floor {name} isn't on the way."
  }
}

// The words beside a press's mark on the chart.
pub fn label(verdict: Verdict) -> Text {
  name = floor_name(verdict)
  match verdict.answer {
    :canceled(_) => "{name} canceled"
    :too_late_to_cancel(_) => "too late to cancel {name}"
    else => "call at {name}"
  }
}
