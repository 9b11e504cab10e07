// Reads the server's replies, and puts them in forms that are short enough to compare.
import json
import server/scenarios { Reply, TestClient, anonymous }

// A refusal's status and code, as in "409 key_taken".
pub fn refusal(reply: Reply) -> Text { "{reply.status()} {reply.text_at("error")}" }

// The JSON of each item in a page.
pub fn items_of(page: Reply) -> List<Text> {
  json.parse(page.body).at("items").list(item => item.json())
}

// Everything that a curator or a reader can see of the draft and the editions.
pub fn contents(curator: TestClient) -> List<Text> {
  paths = ["/draft/preview", "/draft/records", "/draft/decisions", "/editions", "/works"]
  paths.map(path => {
    reply = curator.get(path)
    expect reply.status() == 200
    copy reply.body
  })
}

// What an identifier leads to, as in "split W3 W4".
pub fn follow(id: Str) -> Text {
  reply = anonymous().get("/works/{id}")
  ids = List.filled_by(reply.int_at("works.size"), at => reply.text_at("works.{at}.id"))
  "{reply.text_at("status")} {ids.join(" ")}"
}

pub fn drafted_work(client: TestClient, key: Str) -> Text {
  json.parse(client.get("/draft/records/{key}").body)
    .at("work_records")
    .list(it => it.text())
    .join(" ")
}

pub fn citers_of(id: Str, query: Str = "") -> Text {
  citers_in(anonymous().get("/works/{id}/citations?{query}"))
}

// A page of citing works, as in "W1 has 4 in 2: W3 p,s>a; W4 retracted q>a,m".
pub fn citers_in(reply: Reply) -> Text {
  page = json.parse(reply.body)
  items = page.at("items").list(item => {
    mark = if item.at("retracted").bool() { " retracted" } else { "" }
    citing = item.at("citing_records").list(key => key.text()).join(",")
    cited = item.at("cited_records").list(key => key.text()).join(",")
    "{item.at("id").text()}{mark} {citing}>{cited}"
  })

  "{heading_of(reply)}: {items.join("; ")}"
}

pub fn changes_of(id: Str, query: Str = "") -> Reply {
  anonymous().get("/works/{id}/citation-changes?{query}")
}

// A page of changes, as in "W1 has 4 in 2, after W1 had 4: W2 lost to W1; W5 gained".
pub fn changes_in(reply: Reply) -> Text {
  page = json.parse(reply.body)
  previous: Text = if page.at("previous").at("id").opt_text() is some(id) {
    ", after {id} had {reply.int_at("previous.citations")}"
  } else {
    ""
  }

  items = page.at("items").list(item => {
    shown = "{item.at("id").text()} {item.at("change").text()}"
    if item.at("change").text() != "lost" { return shown }
    "{shown} to {item.at("leads_to").list(id => id.text()).join(" ")}"
  })

  "{heading_of(reply)}{previous}: {items.join("; ")}"
}

pub fn heading_of(page: Reply) -> Text {
  "{page.text_at("work")} has {page.int_at("citations")} in {page.int_at("edition")}"
}

// What a draft's route says, as a reader's would put it.
pub fn without_revision(reply: Reply) -> Text {
  reply.body.replace("\"revision\":{reply.int_at("revision")},", "")
}
