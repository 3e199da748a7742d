// Reading the server's replies.
import server/scenarios { Reply }

pub fn is_refused(reply: Reply, status: u16, code: Str) -> Bool {
  reply.status() == status and reply.text_at("code") == code
}

pub fn ids_in(page: Reply) -> List<Int> {
  List.filled_by(page.int_at("items.size"), i => page.int_at("items.{i}.id"))
}

pub fn history(claim_shown: Reply) -> List<Text> {
  List.filled_by(claim_shown.int_at("history.size"), i => claim_shown.json_at("history.{i}"))
}

pub fn events(claim_shown: Reply) -> Text {
  listed = List.filled_by(
    claim_shown.int_at("history.size"),
    i => claim_shown.text_at("history.{i}.event"),
  )
  listed.join(" ")
}

// The members of a history's entry, after its event and who made it when.
pub fn details(claim_shown: Reply, at: Int) -> Text {
  (_, rest) = claim_shown.json_at("history.{at}").cut_text(`Z",`)
  rest else ""
}

// Whether this entry of the claim's history is the veteran's doing, and has these periods.
pub fn is_caused(claim_shown: Reply, at: Int, by_claim: Int, periods: Str) -> Bool {
  claim_shown.int_at("history.{at}.caused_by") == by_claim
    and claim_shown.json_at("history.{at}.periods") == "[{periods}]"
}

// Whether this entry of the claim's history took these periods, and forfeited those.
pub fn took_and_forfeited(claim_shown: Reply, at: Int, taken: Str, forfeited: Str) -> Bool {
  claim_shown.json_at("history.{at}.periods") == "[{taken}]"
    and claim_shown.json_at("history.{at}.forfeited") == "[{forfeited}]"
}
