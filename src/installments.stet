// The routes by which a learner reads their installments again.
part installments_terms, installments_views, proofs/installments

import error
import json { Json }
import time { Date }
import server/http { Request, Response, SignedIn }
import server/store
import server/verbs { Verbs }
import ./commute { RideId, RideNumber }
import ./outline { Edition, Outline, PartId }
import ./packing { Kind, Piece }
import ./paging { Listing, Wanted }
import ./rules
import ./state { Correction, Installment, State, TextKey, database, text_key }

pub fn add_routes(edit router: http.Router<Text>) {
  router.read("GET /courses/:course/installments", list)
  router.read("GET /courses/:course/installments/:date", show_first)
  router.read("GET /courses/:course/installments/:date/:ride", show)
}

fn show_first(
  caller: SignedIn<Text>,
  request: Request,
  course: Str,
  date: Date,
) -> InstallmentView {
  database.read(request, state => first_installment_for(state, caller.id, course, date))
}

pub fn first_installment_for(
  state: State,
  member: Str,
  course: Str,
  date: Date,
) -> InstallmentView {
  claim succeeds == any number: RideNumber {
    state.installments.row((member, course, RideId { date, number })) is not none
  }

  first = error.found(state.rides_taken(member, course, date).first())
  installment_for(state, member, course, first)
}

fn show(
  caller: SignedIn<Text>,
  request: Request,
  course: Str,
  date: Date,
  ride: RideNumber,
) -> InstallmentView {
  id = RideId { date, number: ride }
  database.read(request, state => installment_for(state, caller.id, course, id))
}

// Someone who has left a course keeps what they were given.
pub fn installment_for(state: State, member: Str, course: Str, ride: RideId) -> InstallmentView {
  claim succeeds == (state.installments.row((member, course, ride)) is not none)
  claim if succeeds and state.installments.row((member, course, ride)) is some(own) {
    are_on_own_parts(state, course, own, result.corrections)
  }

  view(state, course, ride, error.found(state.installments.get((member, course, ride))))
}

fn list(
  caller: SignedIn<Text>,
  request: Request,
  course: Str,
  wanted: Wanted,
) -> Listing<InstallmentLine> {
  database.read(request, state => listing_for(state, caller.id, course, wanted))
}

pub fn listing_for(
  state: State,
  member: Str,
  course: Str,
  wanted: Wanted,
) -> Listing<InstallmentLine> {
  claim succeeds == (state.enrollments.row((member, course)) is not none)
  claim if succeeds {
    every item in result.items {
      state.installments.row((member, course, RideId { date: item.date, number: item.ride }))
          is some(own)
        and item.minutes == own.pieces.sum(piece => piece.minutes)
    }
  }

  if not state.enrollments.has((member, course)) { fail error.not_found() }
  own = state.installments.all().under((member, course))
  rides = own.page(wanted.from, wanted.limit, ((_, _, ride), _) => ride)
  Listing { items: rides.items.map(ride => line(state, member, course, ride)), next: rides.next }
}
