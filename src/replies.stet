// Which replies are compressed. A compressed reply is shorter if it repeats itself, so someone who
// can put a guess beside a secret, as in their own name, can tell by its size if they're right.
import server/compression
import server/http { Order }

// The queries whose results never hold contact details, messages or sign-in addresses. No other
// call is compressed, since a mutation's reply or a poll's can bring any query's result with it.
const compressed_queries: List<Text> = [
  "/_calls/account/me",
  "/_calls/conversations/waiting_count",
  "/_calls/ideas/near",
  "/_calls/job_types/list",
  "/_calls/profile/mine",
  "/_calls/search/mentors",
]

// The server compresses every screen that it draws, so it leaves any other query to the browser.
pub fn drawn_queries() -> List<http.DrawnQuery> {
  compressed_queries.map(path => http.DrawnQuery.of(path))
}

// The page's own files come already compressed from `public_page`.
pub data GzippedIfSafe {}

pub GzippedIfSafe is Order<Text> {
  fn answer(self, edit arrived: http.Arrived<Text>, steps: http.OrderSteps<Text>) -> http.Response {
    var response = http.UsualOrder {}.answer(edit arrived, steps)
    request = arrived.request()
    if compressed_queries.has(request.path) { compression.gzip(request, edit response) }
    response
  }
}
