// Which page of the stored headwords or decisions a caller asks for.
import server/http

pub type PageSize = Int where 1 <= it <= 1000
pub data Wanted is http.Query { cursor: Text = "", limit: PageSize = 100 }
