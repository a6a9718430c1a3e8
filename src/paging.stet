// Long lists are sent a page at a time.
import server/http

type PageSize = Int where 1 <= it <= 200

// `from` is the previous page's `next`.
pub data WantedPage { from: Text = "", limit: PageSize = 50 }
pub WantedPage is http.Query
