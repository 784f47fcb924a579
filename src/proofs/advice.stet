part of advice

// Whether no tether that works at this anchor would be better than the best so far.
spec fn holds_off(best: Choice?, index: Int, survey: Survey, reach: Int) -> Bool {
  every length: Int {
    if works(survey, reach, length) {
      best is some(choice) and not choice.is_beaten_by(index, survey, reach, length)
    }
  }
}
