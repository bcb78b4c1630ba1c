// What the galleries are told of a ledger: who has which place, who's waiting, and the counts
// behind that. The printout only lays these out.
part proofs/standing

import unicode
import ./batches { Batch, has_no_repeats, is_placed, is_settled }
import ./counts { AgreedReport, Application, Tally, count_before }
import ./fairness
import ./ledger { Ledger }

// One line of the queue. Batches are numbered from 1.
pub data Place { number: Int, application: Application, is_tied: Bool, is_returning: Bool }

pub type Standing {
  pub readonly tally: Tally,
  pub readonly places: List<Place>,
  pub readonly waiting: List<Application>,
}
  claim follows_the_counts(@places, @tally.reports)

// Whoever has the higher count against someone with a place has that place or an earlier one.
pub spec fn follows_the_counts(places: [Place], reports: [AgreedReport]) -> Bool {
  every second in places {
    every first: Application {
      if count_before(reports, first, second.application)
          > count_before(reports, second.application, first) {
        any place in places { place.application == first and place.number <= second.number }
      }
    }
  }
}

// The places are those of the queue, in its order, with nobody added, left out or repeated.
pub spec fn shows(places: [Place], queue: [Batch]) -> Bool {
  (every place in places {
    queue.get(place.number - 1) is some(batch)
      and batch.has(place.application)
      and place.is_tied == (batch.size > 1)
  })
    and (every at, batch in queue {
      every application in batch {
        any place in places { place.number == at + 1 and place.application == application }
      }
    })
    and (every i in 1..places.size { places[i - 1].number <= places[i].number })
    and places.size == queue.sum(batch => batch.size)
}

pub spec fn marks_returning(places: [Place], returning: [Application]) -> Bool {
  every place in places { place.is_returning == returning.has(place.application) }
}

// Each application that has a name and no place is waiting, once, even if no report has it.
pub spec fn shows_waiting(waiting: [Application], names: [Text], queue: [Batch]) -> Bool {
  has_no_repeats(waiting) and every application: Application {
    waiting.has(application)
      == (0 <= application < names.size and not is_placed(queue, application))
  }
}

pub fn Standing.new(names: [Text], agreed: Ledger) -> Standing {
  claim result.tally.reports == agreed.reports
  claim shows(result.places, agreed.queue) and marks_returning(result.places, agreed.returning)
  claim shows_waiting(result.waiting, names, agreed.queue)

  places = places_in(names, agreed.queue, agreed.returning)
  proof settled_places_follow_the_counts(places, agreed.reports, agreed.returning, agreed.queue)
  Standing {
    tally: Tally(agreed.reports, agreed.returning),
    places,
    waiting: unplaced(names, agreed.queue),
  }
}

fn places_in(names: [Text], queue: [Batch], returning: [Application]) -> List<Place> {
  claim shows(result, queue) and marks_returning(result, returning)

  returning_set = Set.of(returning)
  var places = List<Place>()
  for at, batch in queue {
    places.append(by_name(names, batch).map(application => Place {
      number: at + 1,
      application,
      is_tied: batch.size > 1,
      is_returning: returning_set.has(application),
    }))
  }

  places
}

fn unplaced(names: [Text], queue: [Batch]) -> List<Application> {
  claim shows_waiting(result, names, queue)

  placed = batches.placed_in(queue)
  everyone: List<Application> = List.filled_by(names.size, application => application)
  by_name(names, everyone.filter(application => not placed.has(application)))
}

// A tie is listed by name, so that it doesn't suggest an order.
fn by_name(names: [Text], applications: [Application]) -> List<Application> {
  claim is_permutation(result, applications)

  applications.sorted_by(application => unicode.name_key(names[application]))
}

// The order of the rows and the columns of counts.
pub fn Standing.order(self) -> List<Application> {
  @places.map(place => place.application) + @waiting
}

// The text of one row of counts, with each padded to `width`.
pub fn Standing.row_text(self, row: Application, columns: [Application], width: Int) -> Text {
  claim result.bytes == columns.flat_map(column => cell(@tally.reports, row, column, width))

  var line = ""
  for at, column in columns {
    // This and the step below keep the proof from needing a long search.
    invariant line.bytes == columns[..at].flat_map(done => cell(@tally.reports, row, done, width))

    text = (if row == column { "-" } else { "{@tally.before(row, column)}" }).pad_start(width)
    prove text.bytes == cell(@tally.reports, row, column, width)
    line.add(text)
  }

  line
}

pub spec fn cell(
  reports: [AgreedReport],
  row: Application,
  column: Application,
  width: Int,
) -> [u8] {
  text = if row == column { ['-'] } else { signed_decimal(count_before(reports, row, column)) }
  repeated_byte(' ', width - text.size) + text
}
