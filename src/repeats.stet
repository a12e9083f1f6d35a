// The store keeps a write's reply for a day under its idempotency key, and a member may have
// 100,000 keys. So a write only returns a short receipt. If its route has more to show, it reads
// that afterward, for the first request and for each repeat.
import json { Json }
import server/http { Response }

// A longer one isn't kept, and its repeat gets 409.
pub const max_kept_reply = 2000

// What a write put in its receipt. A repeat doesn't run the write, so this is all that it can know.
pub fn contents_of<Contents: Json + Owned>(receipt: Response) -> Contents {
  body = receipt.bytes()?.utf8() else panic("a receipt has a body")
  json.try_decode<Contents>(body) else panic("a receipt reads back")
}

// The response that shows `view` in place of a write's receipt.
pub fn in_place_of<View: Json>(receipt: Response, view: View) -> Response {
  reply = http.json(receipt.status, json.encode(view))
  if receipt.is_repeat { reply.as_repeat() } else { reply }
}
