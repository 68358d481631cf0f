// What the routes that return a long list share.
import server/http

// `from` is the `next` of the page before.
pub data PageWanted is http.Query { from: Text = "" }
