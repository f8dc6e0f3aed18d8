import json
import server/scenarios
import ./scenes { add_screen, admin, with_gown }

data Listed is Json { id: Text }

fn screens(query: Str) -> Page<Listed> {
  json.decode<Page<Listed>>(admin().get("/screens?{query}").body)
}

fn ids(page: Page<Listed>) -> List<Text> { page.items.map(it => it.id) }

test "a list is paged in order of id, with 1 to 500 items in a page" with scenarios {
  with_gown(_ => {
    _ = (add_screen("cafe"), add_screen("bench"))
    first = screens("limit=2")
    last = screens("limit=2&cursor={first.next else panic("there's another page")}")
    expect ids(first) == ["bench", "cafe"]
    expect ids(last) == ["gown"] and last.next is none
    expect ids(screens("limit=500")) == ["bench", "cafe", "gown"]

    for limit in [0, 501] {
      refused = admin().get("/screens?limit={limit}")
      expect refused.status() == 400 and refused.text_at("field") == "limit"
    }
  })
}
