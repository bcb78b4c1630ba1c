part of standing

proof fn settled_places_follow_the_counts(
  places: [Place],
  reports: [AgreedReport],
  returning: [Application],
  queue: [Batch],
) {
  require is_settled(reports, returning, queue), shows(places, queue)
  claim follows_the_counts(places, reports)

  prove every second in places {
    every first: Application {
      if count_before(reports, first, second.application)
          > count_before(reports, second.application, first) {
        any place in places { place.application == first and place.number <= second.number }
      }
    }
  } by {
    if count_before(reports, first, second.application)
        > count_before(reports, second.application, first) {
      fairness.majority_is_never_later(
        reports,
        returning,
        queue,
        first,
        second.application,
        second.number - 1,
      )
    }
  }
}
