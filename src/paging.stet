// Which page of a list a caller asks for.
import server/http

type PageSize = Int where 1 <= it <= 200

// `from` is the `next` of the page before, or is empty for the first.
pub data Paging is http.Query { from: Text = "", limit: PageSize = 50 }
