// What redress did to a score, in sentences from which a sailor can check it.
import json { Json }
import ../absences { Rounding }
import ../places { Points, Seconds }
import ../redress { Award, Improvement }
import ./numbers
import ./race_views { RedressKind }

const style = numbers.Style.with_commas

pub data ImprovementView is Json { kind: RedressKind, points_as_sailed: Points, explanation: Text }

pub spec fn reports(shown: ImprovementView?, improvement: Improvement?) -> Bool {
  made = improvement else return shown is none
  shown is some(told)
    and told.points_as_sailed == made.points_as_sailed
    and (told.kind, made.award.grounds) is (:points, :points)
      | (:time, :time(_, _))
      | (:average, :average(_, _, _))
}

pub fn view(improvement: Improvement) -> ImprovementView {
  claim reports(result, improvement)

  Improvement { award, points_as_sailed } = improvement
  worth = style.amount(award.points, "point")
  (kind, reason) = match award.grounds {
    :points => (RedressKind.points, "The boat was awarded {worth}.")
    :time(seconds, corrected) => (
      RedressKind.time,
      "The boat was allowed {style.amount(Seconds(seconds), "second")}, which makes a corrected "
        + "time of {style.amount(corrected, "second")}. That's worth {worth}.",
    )
    :average(sum, races, round_to) => (
      RedressKind.average,
      "The scores that were averaged have a sum of {style.number(sum)} over "
        + "{races.with_noun("race")}. To the nearest {step_name(round_to)}, that's an "
        + "average of {worth}.",
    )
  }

  ImprovementView { kind, points_as_sailed, explanation: reason + penalty_sentence(award) }
}

table step_name(round_to: Rounding) -> Str {
  :hundredth => "hundredth"
  :tenth     => "tenth"
  :whole     => "whole number"
}

fn penalty_sentence(award: Award) -> Text {
  if award.penalty == 0 { return "" }
  total = award.points + award.penalty
  " Adding {style.amount(award.penalty, "penalty point")} makes {style.number(total)}."
}
