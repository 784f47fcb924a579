part of advice

// Whether no tether that works at this place would be better than the best so far.
spec fn holds_off(best: Contender?, index: Int, survey: Survey, reach: Int) -> Bool {
  every length: Int {
    if works(survey, reach, length) {
      best is some(known) and not known.is_beaten_by(index, survey, reach, length)
    }
  }
}
