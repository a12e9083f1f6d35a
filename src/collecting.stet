// The route by which a learner collects the open ride's installment.
import error
import json { Json }
import time { Date }
import server/http { Request, Response, SignedIn }
import server/verbs { Verbs }
import ./access
import ./commute { RideId, RideNumber }
import ./installments
import ./learner { NothingDue }
import ./outline { Edition, Outline }
import ./packing { Piece }
import ./repeats
import ./state { Enrollment, Installment, State, database }
import ./wall_clock { WallClock }

pub fn add_routes(edit router: http.Router<Text>) {
  router.write("POST /courses/:course/installments", collect)
}

// Says which installment to show. One that was kept before rides had numbers has no `ride`.
data Receipt is Json { date: Date, ride: RideNumber = 1 }

fn Receipt.new(ride: RideId) -> Receipt { Receipt { date: ride.date, ride: ride.number } }
fn Receipt.ride_id(self) -> RideId { RideId { date: @date, number: @ride } }

// Asking again during a ride gives the same installment, so a client can always retry. With an
// idempotency key, so does a retry after the ride has closed.
fn collect(caller: SignedIn<Text>, request: Request, course: Str) -> Response {
  receipt = database.write(request, caller, (state, tx) => {
    deliver_or_show_again(edit state, tx.user_id, course, tx.now)
  })

  ride = repeats.contents_of<Receipt>(receipt).ride_id()
  shown = installments.installment_for(database.state(), caller.id, course, ride)
  repeats.in_place_of(receipt, shown)
}

// Returns the receipt for a new installment if the open ride may have one, or else today's latest.
fn deliver_or_show_again(edit state: State, member: Str, course: Str, now: Moment) -> Response {
  enrollment = access.as_learner(state, member, course)
  clock = WallClock.of(enrollment.learner.commute, now)
  match enrollment.learner.why_no_ride(clock) {
    none => http.json_of(201, Receipt(deliver(edit state, member, course, enrollment, clock)))
    some(reason) => {
      latest = state.rides_taken(member, course, clock.today).last() else fail explain(reason)
      http.json_of(200, Receipt(latest))
    }
  }
}

// Packs the open ride's installment, and stores it along with the learner's progress.
fn deliver(
  edit state: State,
  member: Str,
  course: Str,
  take enrollment: Enrollment,
  clock: WallClock,
) -> RideId {
  outline = state.outline(course)
  ride = enrollment.learner.collect(outline, clock) catch reason { fail explain(reason) }
  installment = Installment { pieces: ride.pieces, titles: titles_of(ride.pieces, outline) }
  state.installments.insert((member, course, ride.id), installment)
  state.enrollments.put((member, course), enrollment)
  ride.id
}

fn titles_of(pieces: [Piece], outline: Outline) -> Map<Edition, Text> {
  Map.of(pieces, piece => (piece.part.section, outline.section_of(piece.part).title))
}

// Clients get one code for the three ways in which today has no ride left.
table explain(reason: NothingDue) -> error.Error {
  :not_started     => error.conflict("Your start date hasn't come yet.", code: "not_started")
  :too_early       => error.conflict("Today's first ride hasn't opened yet.", code: "too_early")
  :saved_for_later => error.conflict("What's next is saved for a longer ride.", code: "saved_for_later")
  :up_to_date      => error.conflict("You have had all that's published.", code: "up_to_date")
  :no_ride_today or :ride_is_used or :clock_went_back => error.conflict("You have no ride today.", code: "no_ride_today")
}
