// The parts of a request's JSON, as text. Where a helper takes several periods or documents, they
// have commas between them, and no brackets.
import json

// ## Periods

pub fn onward(from: Str) -> Text { json.object().put("from", from).finish() }

pub fn between(from: Str, through: Str) -> Text {
  json.object().put("from", from).put("through", through).finish()
}

pub fn since(year: Int) -> Text { onward("{year}-01-01") }

pub fn years(first: Int, last: Int) -> Text { between("{first}-01-01", "{last}-12-31") }

// Returns the periods of the first `count` days of 2020, each by itself.
pub fn single_days(count: Int) -> List<Text> {
  List.filled_by(count, i => {
    date = "2020-01-{(i + 1).zero_pad(2)}"
    between(date, date)
  })
}

// ## Documents

pub fn document(covering: Str) -> Text {
  "\{\"title\":\"DD-214\",\"location\":\"box 7\",\"covers\":{covering}}"
}

// A claim has this one document, unless a test gives it others.
pub const discharge_paper: Text = document(since(2015))

pub fn daily_documents(count: Int) -> Text {
  single_days(count).map(period => document(period)).join(",")
}

// ## A claim's other fields

pub fn own(kind: Str, veteran: Int) -> Text { "\"kind\":\"{kind}\",\"claimant_id\":{veteran}" }

pub fn derived(relationship: Str, claimant: Int, veteran: Int) -> Text {
  "{own("derived", claimant)},\"veteran_id\":{veteran},\"relationship\":\"{relationship}\""
}
