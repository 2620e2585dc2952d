import server/http

type PageSize = Int where 1 <= it <= 200

// The page of a list that a client asks for. `from` is the previous page's `next`.
pub data Paging is http.Query { from: Text = "", limit: PageSize = 50 }
