import server/http
import server/owned

// Reads a list's `after` and `limit` from the query string.
pub type Paging = owned.Wanted<200>

pub type LineCount = Int where 1 <= it <= 200

// Reads just a `limit`, for a list that has no pages because each line depends on those before it.
pub data FirstLines is http.Query { limit: LineCount = 200 }
