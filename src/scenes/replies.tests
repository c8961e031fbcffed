// Reads the server's lists and reports, in forms that a scene can compare.
import json
import server/scenarios { Reply }
import ./calls { admin, on_the_day }

// Reads each item of one of a reply's lists, given its path.
pub fn items_at<T: Owned>(reply: Reply, path: Str, item: fn(Str) -> T) -> List<T> {
  List.filled_by(reply.int_at("{path}.size"), index => item("{path}.{index}"))
}

pub fn count_movements(query: Str = "") -> Int {
  admin().get("/movements{query}").int_at("items.size")
}

// ## Batches and customers

// No plant here is large enough for a search to be cut short. test/long_runs.py has one that is.
pub fn finding_at(reply: Reply, path: Str) -> Text {
  expect not reply.json_at(path).contains("search_cut_short")
  (least, most) = (reply.int_at("{path}.at_least_grams"), reply.int_at("{path}.at_most_grams"))
  "{reply.text_at("{path}.status")} {least}..{most} of {reply.int_at("{path}.grams")}"
}

pub fn marked_batches(query: Str = "", lot: Str = "L") -> List<Text> {
  reply = admin().get("/recalls/{lot}/batches{query}")
  items_at(reply, "items", path => "{reply.text_at("{path}.batch")} {finding_at(reply, path)}")
}

pub fn status_of_b1() -> Text { admin().get("/recalls/P1/batches").text_at("items.0.status") }

// The grams that are shipped, reworked and on hand.
pub fn stock_at(reply: Reply, path: Str) -> [Int; 3] {
  [
    reply.int_at("{path}.shipped_grams"),
    reply.int_at("{path}.reworked_grams"),
    reply.int_at("{path}.on_hand_grams"),
  ]
}

pub fn batch_stocks(lot: Str) -> List<[Int; 3]> {
  reply = admin().get("/recalls/{lot}/batches")
  items_at(reply, "items", path => stock_at(reply, path))
}

pub fn quantities_at(reply: Reply, path: Str) -> (Int, Int, Int) {
  (
    reply.int_at("{path}.certainly_affected_grams"),
    reply.int_at("{path}.possibly_affected_grams"),
    reply.int_at("{path}.at_most_grams"),
  )
}

// ## The summary

pub fn suspect_bins(lot: Str) -> List<Text> {
  summary = admin().get("/recalls/{lot}")
  items_at(summary, "suspect_bins", path => summary.text_at("{path}.bin"))
}

// The JSON of each entry in one of the summary's lists.
pub fn in_summary(lot: Str, list: Str) -> List<Text> {
  summary = admin().get("/recalls/{lot}")
  items_at(summary, list, path => summary.json_at(path))
}

// As a reply writes it.
fn written_time(time: Str) -> Text { on_the_day(time).replace("Z", ".000Z") }

// This and the next two make an entry, to compare with those of `in_summary`.
pub fn shortfall(id: Int, time: Str, bin: Str, batch: Str?, grams: Int) -> Text {
  var entry = json.object().put("id", id).put("at", written_time(time)).put("bin", bin)
  if batch is some(code) { entry = entry.put("batch", code) }
  entry.put("short_grams", grams).finish()
}

pub fn marked_rework(id: Int, time: Str, batch: Str, bin: Str, grams: Int, at_most: Int) -> Text {
  entry = json.object().put("id", id).put("at", written_time(time)).put("batch", batch)
  entry.put("bin", bin).put("grams", grams).put("at_most_grams", at_most).finish()
}

pub fn refused_pour(time: Str, bin: Str, grams: Int, by: Int) -> Text {
  entry = json.object().put("at", written_time(time)).put("bin", bin)
  entry.put("grams", grams).put("recorded_by", by).finish()
}

// ## Refusals

// The error says which of a batch's two rules a request would have broken.
pub fn is_too_heavy(reply: Reply) -> Bool {
  reply.status() == 409 and reply.text_at("error").contains("reworks would add up to more")
}

pub fn is_out_of_order(reply: Reply) -> Bool {
  reply.status() == 409 and reply.text_at("error").contains("later than all of its draws")
}
