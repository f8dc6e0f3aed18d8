// What every list's route reads and sends.
import json { Json }
import server/http

pub type PageSize = Int where 1 <= it <= 500

pub data Paging is http.Query { cursor: Text = "", limit: PageSize = 100 }

// `next` is the cursor of the following page, and is left out of the last one.
pub data Page<T> { items: List<T>, next: Text? }
pub Page<T: Json> is Json
