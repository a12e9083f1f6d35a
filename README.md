# Lessons on Each Reader's Clock

An HTTP service that releases a course in installments that fit each learner's train ride. Authors
draft sections and corrections. The editor sees what each would do to those who are underway, and
publishes it. Learners collect one installment on each day that they ride.

    stet build
    tmp/main    # serves http://127.0.0.1:8080

`HOST` and `PORT` say where it listens, `HOSTS` lists its public names, and `DATA` is the folder for
its data (data/ by default).

## Try it

```sh
api() { curl -s -X "$2" "127.0.0.1:8080$3" -H "Authorization: Bearer $1" ${4:+--json "$4"}; echo; }
field() { python3 -c "import json, sys; print(json.load(sys.stdin)['$1'])"; }
join() { curl -s 127.0.0.1:8080/join -d "name=$1&password=a+long+password" | field token; }
publish() {
  draft=$course/drafts/$(api $eve POST $course/drafts "$1" | field id)
  preview=$(api $eve GET $draft/preview); echo "$preview"
  api $eve POST $draft/publish "{\"confirmation\": \"$(echo "$preview" | field confirmation)\"}"
}

eve=$(join eve); ann=$(join ann)
course=/courses/$(api $eve POST /courses '{"title": "Tides"}' | field id)
publish '{"kind": "section", "key": "moon", "title": "The Moon", "parts": [
  {"text": "The Moon pushes the sea.", "minutes": 12}, {"text": "Twice a day.", "minutes": 10}]}'

api $ann PUT $course/enrollment '{"minutes": 15, "time_zone": "Europe/Oslo"}'
today=$(api $ann POST $course/installments | field date)

# Each preview says that Ann will need a catch-up. The first also moves her finishing date.
publish '{"kind": "section", "key": "gravity", "title": "Gravity", "before": "moon",
  "parts": [{"text": "Masses attract.", "minutes": 8}]}'
publish '{"kind": "correction", "section": "moon", "part": 1, "note": "It pulls.",
  "replacement": {"text": "The Moon pulls the sea.", "minutes": 12},
  "catch_up": {"text": "We said that it pushes, but it pulls.", "minutes": 1}}'

api $ann GET $course/installments/$today    # as she got it, with the correction attached
api $ann GET $course/enrollment             # her coming rides
```

## Routes

All but `/join`, `/login` and `/healthz` need a bearer token. `C` stands for `/courses/:course`.

| Route | Who | What |
|-|-|-|
| `POST /join`, `/login`, `/logout` | anyone | The first two take `name` and `password`, and return a `token` |
| `POST /courses` | member | Creates a course from a `title`, with the caller as its editor |
| `GET /courses`, `GET C` | member | The courses, and one course's outline |
| `PUT`, `DELETE C/authors/:name` | editor | Adds or removes an author |
| `GET C/authors`, `GET C/sections/:key` | editor, author | The authors, and a section's current text |
| `POST`, `GET C/drafts` | editor, author | Adds a draft, or lists them |
| `GET`, `PUT`, `DELETE C/drafts/:draft` | editor, author | Shows, replaces or discards one |
| `GET C/drafts/:draft/preview` | editor | `needs_catch_up`, `finishing_date_moves` and a `confirmation` |
| `POST C/drafts/:draft/publish` | editor | Takes the `confirmation`. It gets 409 `preview_outdated` if the draft, the course or what the preview showed has changed |
| `PUT C/enrollment` | member | Joins, or changes the commute: `minutes`, and optionally `days` (as in `["mon", "thu"]`), `time_zone` and `start_date` |
| `GET`, `DELETE C/enrollment` | learner | The commute, the `upcoming` rides and the `finishing_date`, or leaves |
| `GET /enrollments` | member | The courses that the caller has joined |
| `POST C/installments` | learner | Today's installment, which is the same if it's asked for again. It gets 409 `not_started`, `no_ride_today` or `up_to_date` if there's none |
| `GET C/installments`, `GET C/installments/:date` | learner | Those delivered, with their `corrections` |

A section is a list of *parts*, with a permitted stopping point after each, so a section of one part
is unbreakable. It may have `prerequisites`, which are other sections' keys, and goes `before` a
section or else at the end. A part may have a `summary`, for recaps. A correction replaces one part,
and may have a `catch_up` and a new `title` for the section.

An installment's `items` each have a `kind`: `new`, `catch_up` (a part inserted behind the learner),
`correction` (a correction's catch-up) or `recap`. A list takes `limit`, and `from`, which is the
previous page's `next`. An error is `{"error": code, "message": text}`.

## What's proved and what's tested

Proved for every route, trusting the library's store and sign-in (src/rules.stet):
- A stored installment, and the published texts that it refers to, are never changed or removed.
- No part is delivered as new until all of its section's prerequisites have been, earlier in that
  installment or before it.
- No part that a learner has had is delivered as new in a later installment.
- An installment fits the learner's minutes, recap and catch-ups included, or else has a single item.
- Only the editor publishes, only the editor and authors change drafts, and only a learner changes
  their enrollment or collects for it.

Proved of the code that packs an installment (src/learner.stet and src/packing.stet):
- Nothing is collected before the start date.
- An item that's new is one whole part, with its published reading time, and comes once in its
  installment.
- A learner's queue has every part that they lack, and they're only told that they're up to date when
  they have them all.

Only tested:
- Previews, finishing dates, ride days, recaps, the order of a section's parts, and that a
  correction's catch-up comes once to each who had the old text. The server is compared with a plain
  model for these.
- That a draft is published as it was written, and that a reply shows the stored installment with
  the right corrections.
- Time zones, who may read what, and races, crashes and disk faults.

slow/largest.py fills a course to its quotas on the built program. With 1,000 learners and 2,000
parts, a preview or a publication took about 0.1 s.
