part of advice

// Whether no tether that works at this anchor would be better than the best so far.
spec fn holds_off(best: Choice?, index: Int, survey: Survey, reach: Int) -> Bool {
  every length: Int {
    if works(survey, reach, length) {
      best is some(choice) and not choice.is_beaten_by(index, survey, reach, length)
    }
  }
}

spec fn Choice.follows_from(self, survey: Survey, yard: Yard) -> Bool {
  @anchor < yard.anchors.size
    and survey.anchor == yard.anchors[@anchor]
    and survey.is_true_to(yard)
    and @tether.suits(survey, yard.reach)
}

proof fn suitable_is_safe(yard: Yard, survey: Survey, choice: Choice) {
  require choice.follows_from(survey, yard)
  claim choice.is_safe_in(yard)
}
