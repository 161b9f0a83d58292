// The route by which a CI runner asks which jobs to run.
import error
import json { Json, RawJson }
import server/cached
import server/http { Request, Response, SignedIn, Stream }
import server/saved_state { Database }
import server/verbs { Verbs }
import ./access
import ./matrices
import ./named
import ./paths { ChangedPath }
import ./selection { Run }
import ./state { database, Saved, State }

pub fn add_routes(edit router: http.Router<Text>) {
  options = http.Options {
    max_body: 8 << 20,
    memory: 512 << 20,  // A million paths and the largest answer don't fit in the usual limit.
    time_limit: 30s,  // A huge commit takes seconds.
    cpu: 60s,  // This is more, so that a slow question gets the time limit's 504, and not a 500.
    // Runners' keys work here and nowhere else. The "_" lets an engineer's session ask too.
    caller_kinds: ["_", "key"],
  }

  router.with(options, group => {
    // This saves nothing. It's a POST because the paths wouldn't fit in an address.
    group.stream("POST /matrices/:name/jobs", send_answer)
  })
}

// A full run doesn't need `paths`, but any that it has are checked like a commit's.
data Body is Json { all: Bool?, paths: List<ChangedPath>? }

data Answer is Json { revision: Text, jobs: List<named.Job> }

// The cache's key, which has everything that an answer depends on. A revision is never used twice,
// even for another matrix, so an edit has no entries to remove: nobody asks for the old ones again.
data Question is Json { revision: Text, run: Run<ChangedPath> }

fn send_answer(
  caller: SignedIn<Text>,
  edit out: Stream,
  request: Request,
  name: matrices.Name,
  body: Body,
) {
  // What's sent is what `ask` returned for this caller, matrix and body.
  claim before Stream.send(_, sent) {
    last ask(who, _, _, about, asked) returned response
      and identical(sent, response)
      and who.id == caller.id
      and about == name
      and asked == body
  }

  // A body that has no paths, and doesn't ask for a full run, is never given jobs.
  claim before Stream.send(_, _) { body.paths is not none or body.all == true }

  access.confirm_caller(out)  // The body may have been slow, and even a 404 would say something.
  out.send(ask(caller, out, request, name, body))
}

fn ask(
  caller: SignedIn<Text>,
  out: Stream,
  request: Request,
  name: matrices.Name,
  body: Body,
) -> Response {
  // The store is read again once the answer is ready, and the matrix there has the revision that
  // the answer was made for.
  claim if succeeds {
    after cached_answer(_, _, _) returned _ { Database<State>.state called }
  }

  claim if succeeds {
    last cached_answer(_, used, _) returned response
      and identical(result, response)
      and last Database<State>.state returned now
      and access.matrix(now, access.viewer_for(caller), name).revision == used.revision
  }

  // The caller is still signed in once the answer is ready, and so after its matrix was read.
  claim if succeeds {
    after cached_answer(_, _, _) returned _ { Stream.still_signed_in returned :yes }
  }

  // The cache is asked about a full run if the body wants one, and otherwise about all of the
  // commit's paths, and no others.
  claim before cached.any_answer<Question, RawJson>(_, _, question, _) {
    match question.run {
      :full => body.all == true
      :commit(path_set) => body.all != true
        and body.paths is some(sent)
        and every path: ChangedPath { path_set.has(path) == sent.has(path) }
    }
  }

  run = run_for(body)
  for_latest(
    () => access.matrix(database.state(), access.viewer_for(caller), name),
    saved => {
      response = cached_answer(request, saved, run)
      access.confirm_caller(out)
      response
    },
  )
}

fn run_for(body: Body) -> Run<ChangedPath> {
  if body.all == true { return :full }
  changed = body.paths
    else fail error.with_field(error.bad_request("is needed unless all is true"), "paths")
  :commit(as_set(changed))
}

// Paths that only differ in their order or their repeats are the same question.
fn as_set(changed: [ChangedPath]) -> List<ChangedPath> {
  claim every path: ChangedPath { result.has(path) == changed.has(path) }

  var sorted = changed.sorted()
  sorted.dedup()
  sorted
}

const max_tries = 5

// A large answer takes a while, and an edit may be saved meanwhile. So this loads the matrix again
// once it has the answer, and starts over if that's out of date.
fn for_latest<T: Owned>(
  load: fn() -> Saved fails error.Error,
  answer: fn(Saved) -> T fails error.Error,
) -> T {
  for _ in 0..max_tries {
    saved = load()
    response = answer(saved)
    if load().revision == saved.revision { return response }
  }

  busy = error.unavailable("the matrix kept changing", code: "matrix_changing")
  fail error.with_retry_after(busy, 1s)
}

fn cached_answer(request: Request, saved: Saved, run: Run<ChangedPath>) -> Response {
  claim before cached.any_answer<Question, RawJson>(_, _, question, _) {
    question.revision == saved.revision and question.run == run
  }

  claim if succeeds {
    last cached.any_answer<Question, RawJson> returned entry
      and result.status == 200
      and result.bytes() == entry.text().bytes
  }

  var outcome = "hit"
  question = Question { revision: saved.revision, run }

  // The entry is raw JSON, so that a hit needn't decode the jobs only to encode them again.
  answer = cached.any_answer("jobs", forever, question, () => {
    // What's cached is JSON that means the key's revision, and the jobs that its run selects.
    claim if succeeds {
      any meant: Answer {
        json.spells(result.text(), meant)
          and meant.revision == saved.revision
          and identical(meant.jobs, named.select(saved.matrix.value, run))
      }
    }

    outcome = "miss"
    request.compute(() => json.encode_raw(answer_for(saved, run)))
  })

  http.json(200, answer.text()).header("x-cache", outcome)
}

// The cache looks a question up by its JSON, and no two questions have the same.
pub proof fn questions_have_distinct_keys(a: Question, b: Question) {
  claim if json.encode(a) == json.encode(b) {
    json.try_decode<Question>(json.encode(a)) == a and a == b
  }
}

fn answer_for(saved: Saved, run: Run<ChangedPath>) -> Answer {
  Answer { revision: saved.revision, jobs: named.select(saved.matrix.value, run) }
}
