// Posting, translating, correcting and withdrawing notices.
import error
import json { Json }
import time { Timestamp }
import server/http { Request, Response }
import server/verbs { Verbs }
import ./access { Office, Supervisor }
import ./crews
import ./names { Code, Language, Name }
import ./needs { Need, ReadingSeconds }
import ./paging { Page, Paging }
import ./reach { had_chance }
import ./requirements { is_required }
import ./settling { is_acknowledged }
import ./spans { Second }
import ./state { Correction, database, Importance, Notice, NoticeText, State, Stay, Version }
import ./wordings

const max_open_notices = 200
const max_versions = 20

pub fn add_routes(edit router: http.Router<Text>) {
  router.read("GET /notices", list)
  router.read("GET /notices/:id", show)
  router.write("POST /notices/:id/versions", translate)
  router.write("PUT /notices/:id/versions/:language", correct)
  router.write("POST /notices/:id/withdrawal", withdraw)
  router.with(http.Options { max_body: 1 << 20 }, group => group.write("POST /notices", post))
}

pub spec fn is_on_after(state: State, id: Str, moment: Int) -> Bool {
  state.notices.row(id) is some(notice) and moment < (notice.withdrawn_at else notice.runs.end)
}

pub spec fn are_stored(state: State, rows: [(Text, Notice)]) -> Bool {
  every (id, notice) in rows { identical(state.notices.row(id), some(notice)) }
}

pub spec fn is_listed(rows: [(Text, Notice)], id: Str) -> Bool {
  any row in rows { row.0 == id }
}

// The notices that are on at some time after `moment`, with their ids.
pub fn on_after(state: State, moment: Second) -> List<(Text, Notice)> {
  claim are_stored(state, result)
  claim every id: Text { is_listed(result, id) == is_on_after(state, id, moment) }

  state.notices.all_by(it => it.last_on).after(moment).to_list()
}

// The version that a showing is of.
pub fn version_of(state: State, id: Str, language: Str) -> Version {
  found = state.notices.read(id, notice => copy notice.version_in(language))
  some(some(version)) = found else panic("a notice keeps its versions")
  version
}

data VersionBody is Json { language: Language, text: NoticeText, reading_seconds: ReadingSeconds }

data NoticeView is Json {
  id: Text,
  title: Text,
  importance: Importance,
  audience: List<Text>,
  start: Timestamp,
  end: Timestamp,
  withdrawn_at: Timestamp?,
  versions: List<VersionBody>,
}

fn view(state: State, id: Str, notice: Notice) -> NoticeView {
  NoticeView {
    id,
    title: notice.title,
    importance: notice.importance,
    audience: notice.audience,
    start: spans.timestamp(notice.runs.start),
    end: spans.timestamp(notice.runs.end),
    withdrawn_at: notice.withdrawn_at.map(spans.timestamp),
    versions: notice.versions.map(version => VersionBody {
      language: version.language,
      text: wordings.text_of(state, id, version.language, version.corrections.size),
      reading_seconds: version.reading_seconds(),
    }),
  }
}

// The newest come first.
fn list(_: Office, request: Request, paging: Paging) -> Page<NoticeView> {
  database.read(request, state => {
    newest = state.notices.all().reversed()
    page = newest.page(paging.cursor, paging.limit, (id, notice) => view(state, id, notice))
    Page { items: page.items, next: page.next }
  })
}

fn show(_: Office, request: Request, id: Str) -> NoticeView {
  database.read(request, state => view(state, id, error.found(state.notices.get(id))))
}

type Audience = List<Code> where 1 <= it.size <= 200, "must have 1 to 200 crews"
type Versions = List<VersionBody> where not it.is_empty(), "can't be empty"

data NewNotice is Json {
  title: Name,
  importance: Importance = :routine,
  audience: Audience,
  start: Timestamp?,
  end: Timestamp,
  versions: Versions,
}

fn post(supervisor: Supervisor, request: Request, new: NewNotice) -> Response {
  database.write(request, supervisor.by, (state, tx) => {
    now = spans.second_of(tx.now)
    var audience = List<Text>()
    for index, crew in new.audience {
      crews.check_exists(state, crew) catch e { fail error.with_field(e, "audience[{index}]") }
      audience.push_unique(crew)
    }

    // A notice can't have been required before it was posted.
    start = if new.start is some(sent) { max(spans.read_second(sent), now) } else { now }
    runs = spans.between(start, spans.read_second(new.end)) else fail error.bad_request(
      "the end has to be in the future, and after the start",
      code: "bad_time",
    )

    if on_after(state, now).size >= max_open_notices {
      fail error.conflict(
        "at most {max_open_notices} notices can be on or waiting",
        code: "over_quota",
      )
    }

    id = tx.new_id()
    var notice = Notice { title: new.title, importance: new.importance, audience, runs }
    for sent in new.versions { add_version(edit state, id, edit notice, sent, now) }
    state.notices.insert(id, notice)
    http.json_of(201, view(state, id, notice))
  })
}

fn add_version(edit state: State, id: Str, edit notice: Notice, sent: VersionBody, now: Second) {
  if notice.version_in(sent.language) is not none {
    fail error.conflict("a notice has one version in each language", code: "language_taken")
  }

  if notice.versions.size >= max_versions {
    fail error.conflict("a notice has at most {max_versions} versions", code: "over_quota")
  }

  notice.versions.push(Version {
    language: sent.language,
    first_seconds: sent.reading_seconds,
    added_at: now,
  })

  state.texts.insert((id, sent.language), sent.text)
}

fn translate(supervisor: Supervisor, request: Request, id: Str, sent: VersionBody) -> Response {
  database.write(request, supervisor.by, (state, tx) => {
    now = spans.second_of(tx.now)
    var notice = error.found(state.notices.get(id))
    check_is_open(notice, now)
    add_version(edit state, id, edit notice, sent, now)
    state.notices.put(id, notice)
    http.json_of(201, view(state, id, notice))
  })
}

data Wording is Json { text: NoticeText, reading_seconds: ReadingSeconds }

fn correct(
  supervisor: Supervisor,
  request: Request,
  id: Str,
  language: Str,
  sent: Wording,
) -> Response {
  database.write(request, supervisor.by, (state, tx) => {
    notice = add_correction(edit state, id, language, sent, spans.second_of(tx.now))
    http.json_of(200, view(state, id, notice))
  })
}

// Returns the notice as it's now stored.
fn add_correction(edit state: State, id: Str, language: Str, sent: Wording, now: Second) -> Notice {
  claim identical(state, State {
    ..old state,
    notices: state.notices,
    corrected_texts: state.corrected_texts,
  })

  // Rule 13, for any time at which someone asks.
  claim every notice: Text, crew: Text, asked: Int {
    is_acknowledged(state, notice, crew, asked) == is_acknowledged(old state, notice, crew, asked)
      and had_chance(state, notice, crew, asked) == had_chance(old state, notice, crew, asked)
  }

  // Rule 14. A need has the reading time, which decides the reason that's reported.
  claim every stay: Stay, need: Need, asked: Int {
    if stay.span.end <= min(now, asked) {
      is_required(state, stay, need, asked) == is_required(old state, stay, need, asked)
    }
  }

  var notice = error.found(state.notices.get(id))
  index = error.found(notice.versions.find_where(version => version.language == language))
  check_is_open(notice, now)
  edit corrections = notice.versions[index].corrections
  corrections.push(Correction { reading_seconds: sent.reading_seconds, at: now })
  state.corrected_texts.insert((id, language, corrections.size), sent.text)
  state.notices.put(id, notice)
  notice
}

fn withdraw(supervisor: Supervisor, request: Request, id: Str) -> Response {
  database.write(request, supervisor.by, (state, tx) => {
    now = spans.second_of(tx.now)
    var notice = error.found(state.notices.get(id))
    check_is_open(notice, now)
    notice.withdrawn_at = now
    state.notices.put(id, notice)
    http.json_of(200, view(state, id, notice))
  })
}

fn check_is_open(notice: Notice, now: Second) {
  if notice.withdrawn_at is not none or notice.runs.end <= now {
    fail error.conflict("that notice has ended or been withdrawn", code: "notice_closed")
  }
}
