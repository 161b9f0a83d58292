// The route by which a CI runner asks which jobs to run.
import json { Json }
import server/http { Request, SignedIn }
import server/verbs { Verbs }
import ./access
import ./matrices
import ./matrix { Axis }
import ./paths { ChangedPath, Split }
import ./selection { Job }
import ./state { database, Saved }

pub fn add_routes(edit router: http.Router<Text>) {
  // This saves nothing. It's a POST because the paths wouldn't fit in an address.
  router.with(http.Options { max_body: 8 << 20 }, group => {
    group.read("POST /matrices/:name/jobs", ask)
  })
}

data Commit is Json { paths: List<ChangedPath> }

// Each job maps the name of every axis to the name of one of its values.
data Answer is Json { revision: Text, jobs: List<Map<Text, Text>> }

fn ask(caller: SignedIn<Text>, request: Request, name: matrices.Name, commit: Commit) -> Answer {
  saved = access.matrix(database.state(), access.viewer_for(caller), name)
  request.compute(() => answer_for(saved, commit.paths))
}

fn answer_for(saved: Saved, changed: [ChangedPath]) -> Answer {
  jobs = selection.select(saved.matrix.value, changed.map(path => Split(path)))
  Answer { revision: saved.revision, jobs: jobs.map(job => by_name(job, saved.matrix.axes)) }
}

fn by_name(job: Job, axes: [Axis]) -> Map<Text, Text> {
  var names = Map<Text, Text>()
  for i, axis in axes { names[axis.name] = axis.values[job[i]].name }
  names
}
