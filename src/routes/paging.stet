// The query of a list that comes in pages.
import server/http

// `from` is the `next` of the page before, or empty for the first page.
pub data PageQuery { from: Text = "" }
pub PageQuery is http.Query
