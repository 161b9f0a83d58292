// Edits with If-Match or If-None-Match, and the ETag that they name.
import tasks
import server/scenarios { TestClient, kill, start }
import ../main { with_server }
import ./clients { account_with_app, ask, commit, jobs_in, sign_up }
import ./samples { only, windows_if }

fn tag_of(revision: Str) -> Text { "\"{revision}\"" }

test "an edit that names an old revision is refused, and changes nothing" with scenarios {
  with_server(() => {
    (ann, first, runner) = account_with_app("ann")
    from_first = ann.with_header("if-match", tag_of(first))
    saved = from_first.put("/matrices/app", windows_if(["src/w32/**"]))
    second = saved.text_at("revision")
    expect saved.status() == 200 and second != first
    expect jobs_in(ask(runner, "app", commit(["src/w32/a.c"]))) == ["linux", "windows"]

    for (client, status) in [(from_first, 412), (ann.with_header("if-match", "nonsense"), 400)] {
      expect client.put("/matrices/app", windows_if(["src/win/**"])).status() == status
      expect client.delete("/matrices/app").status() == status
    }

    expect ann.get("/matrices/app").text_at("revision") == second
    again = ask(runner, "app", commit(["src/w32/a.c"]))
    expect again.header("x-cache") == "hit" and jobs_in(again) == ["linux", "windows"]

    from_either = ann.with_header("if-match", "{tag_of(first)}, {tag_of(second)}")
    expect from_either.delete("/matrices/app").status() == 204
  })
}

test "a matrix's ETag is its revision, also when a save is repeated" with scenarios {
  with_server(() => {
    (ann, first, _) = account_with_app("ann")
    expect ann.get("/matrices/app").header("etag") == tag_of(first)
    created = ann.put("/matrices/other", only("mac"))
    expect created.header("etag") == tag_of(created.text_at("revision"))

    retrier = ann.with_header("if-match", tag_of(first)).with_header("idempotency-key", "once")
    for _ in 0..2 {
      saved = retrier.put("/matrices/app", only("mac"))
      current = ann.get("/matrices/app").text_at("revision")
      expect saved.status() == 200 and saved.header("etag") == tag_of(current)
    }
  })
}

test "of sixteen edits of one revision that arrive together, just one is saved" with scenarios {
  with_server(() => {
    (ann, first, _) = account_with_app("ann")
    editor = ann.with_header("if-match", tag_of(first))
    replies =
      simulate(only: [], () => tasks.map_index(16, i => editor.put("/matrices/app", only("os{i}"))))
    expect replies.count(reply => reply.status() == 412) == 15
    winner = replies.find_where(reply => reply.status() == 200) else panic("none was saved")
    for _ in 0..2 {
      shown = ann.get("/matrices/app")
      expect shown.text_at("matrix.axes.0.values.0.name") == "os{winner}"
      expect shown.text_at("revision") == replies[winner].text_at("revision")
      kill()
      start([])
    }
  })
}

test "a save and a delete of one revision don't both go ahead, and nor do two creations"
    with scenarios {
  with_server(() => {
    (ann, first, _) = account_with_app("ann")
    editor = ann.with_header("if-match", tag_of(first))
    (saved, deleted) = simulate(only: [], () => {
      tasks.all(
        () => editor.put("/matrices/app", only("mac")),
        () => editor.delete("/matrices/app"),
      )
    })

    outcome = (saved.status(), deleted.status(), ann.get("/matrices/app").status())
    expect outcome is (200, 412, 200) | (412, 204, 404)

    creator = ann.with_header("if-none-match", "*")
    statuses = simulate(only: [], () => {
      tasks.map_index(2, i => creator.put("/matrices/new", only("os{i}")).status())
    })

    expect statuses.sorted() == [201, 412]
  })
}

test "a star asks whether the caller's own matrix exists" with scenarios {
  with_server(() => {
    (ann, first, _) = account_with_app("ann")
    (creator, replacer) = (ann.with_header("if-none-match", "*"), ann.with_header("if-match", "*"))
    expect creator.put("/matrices/app", only("mac")).status() == 412
    expect ann.get("/matrices/app").text_at("revision") == first
    replaced = replacer.put("/matrices/app", only("mac"))
    expect replaced.status() == 200

    expect replacer.put("/matrices/other", only("mac")).status() == 412
    expect replacer.delete("/matrices/other").status() == 404
    expect creator.put("/matrices/other", only("mac")).status() == 201

    bob = sign_up("bob")
    with_anns_tag = bob.with_header("if-match", replaced.header("etag"))
    expect with_anns_tag.put("/matrices/app", only("bsd")).status() == 412
    expect bob.with_header("if-none-match", "*").put("/matrices/app", only("bsd")).status() == 201
    expect ann.get("/matrices/app").text_at("revision") == replaced.text_at("revision")
  })
}

test "two lines of one header are read as one list" with scenarios {
  with_server(() => {
    (ann, first, _) = account_with_app("ann")
    for (header, lines, status) in [
      ("if-match", [tag_of(first), "junk"], 400),
      ("if-none-match", [`"old"`, tag_of(first)], 412),
      ("if-match", [`"old"`, tag_of(first)], 200),
    ] {
      var call = ann.new_request("PUT", "/matrices/app", only("mac"))
      for line in lines { call.headers.push((header, line)) }
      expect call.send().status() == status
    }
  })
}

test "other conditional headers make no difference" with scenarios {
  with_server(() => {
    ann = sign_up("ann").with_header("if-unmodified-since", "Sat, 29 Oct 1994 19:43:31 GMT")
    for status in [201, 200] {
      expect ann.put("/matrices/app", only("mac")).status() == status
    }

    expect ann.with_header("if-none-match", "*").get("/matrices/app").status() == 200
    expect ann.delete("/matrices/app").status() == 204
  })
}

// What a client may put in a condition. A weak tag is the current one with W/ before it.
type Tag = current | earlier | weak | unknown
type Tags = List<Tag> where 1 <= it.size <= 3
type Slip = unquoted | unclosed | no_comma | star_in_list | word_in_list | empty
type Condition = absent | star | lists(Tags) | garbled(Slip, Tag)

data Edit { deletes: Bool, if_match: Condition, if_none_match: Condition }
type Edits = List<Edit> where it.size <= 8

// `revisions` has all that the matrix has had, so the last is still used once it's deleted.
fn Tag.text(self, revisions: [Text]) -> Text {
  match self {
    :current => tag_of(revisions[revisions.size - 1])
    :earlier => tag_of(revisions[revisions.size - 2])
    :weak => "W/{tag_of(revisions[revisions.size - 1])}"
    :unknown => `"a,*"`
  }
}

fn Condition.added_to(self, client: TestClient, header: Str, revisions: [Text]) -> TestClient {
  client.with_header(header, match self {
    :absent => return client
    :star => "*"
    :lists(tags) => tags.map(tag => tag.text(revisions)).join(", ")
    :garbled(:unquoted, tag) => tag.text(revisions).replace(`"`, "")
    :garbled(:unclosed, tag) => copy tag.text(revisions).trim_suffix(`"`)
    :garbled(:no_comma, tag) => `"other" ` + tag.text(revisions)
    :garbled(:star_in_list, tag) => "{tag.text(revisions)}, *"
    :garbled(:word_in_list, tag) => "{tag.text(revisions)}, word"
    :garbled(:empty, _) => " "  // A test's client leaves out a header that has no text at all.
  })
}

fn Edit.expected_status(self, exists: Bool) -> Int {
  if @deletes and not exists { return 404 }
  if @if_match is :garbled(_, _) or @if_none_match is :garbled(_, _) { return 400 }
  if not exists {
    return if @if_match is :absent { 201 } else { 412 }
  }

  if @if_match is :lists(tags) and not tags.has(:current) { return 412 }
  if @if_none_match is :star { return 412 }
  if @if_none_match is :lists(tags) and (tags.has(:current) or tags.has(:weak)) { return 412 }
  if @deletes { 204 } else { 200 }
}

test "an edit goes ahead just when its conditions hold, and otherwise changes nothing" (
  edits: Edits,
) with scenarios {
  with_server(() => {
    ann = sign_up("ann")
    var revisions =
      List.filled_by(2, _ => ann.put("/matrices/app", only("mac")).text_at("revision"))
    for change in edits {
      before = ann.get("/matrices/app")
      matching = change.if_match.added_to(ann, "if-match", revisions)
      client = change.if_none_match.added_to(matching, "if-none-match", revisions)
      reply = if change.deletes {
        client.delete("/matrices/app")
      } else {
        client.put("/matrices/app", only("mac"))
      }

      expect reply.status() == change.expected_status(before.status() == 200)
      after = ann.get("/matrices/app")
      match reply.status() {
        200 | 201 => {
          revisions.push(reply.text_at("revision"))
          expect after.text_at("revision") == reply.text_at("revision")
        }
        204 => expect after.status() == 404
        else => expect after.body == before.body
      }
    }
  })
}
