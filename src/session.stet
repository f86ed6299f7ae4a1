// What one connection remembers, and what each of its requests does.
import error
import ./differences
import ./edits
import ./plan
import ./protocol { Request, ok, ok_revision, refused }
import ./refusal { Refusal }
import ./router { Candidate, Revision }
import ./state
import ./tree { Tree }
import ./validation

// Until its first edit, a session has no candidate of its own, and follows the running tree.
pub type Session { candidate: Candidate? = none }

pub fn Session.new() -> Session { Session {} }

// Returns the reply.
pub fn Session.respond(edit self, request: Request) -> Text {
  running = state.current().confirmed
  @run(request, running) catch e {
    match e {
      Refusal(:invalid) => refused(:invalid, validation.problems(@candidate_or(running).tree))
      Refusal(reason) => refused(reason)
      error.Error(failure) => {
        Log.line("can't save a change: {failure}")
        refused(if failure.had_no_effect() { :not_saved } else { :unsure })
      }
    }
  }
}

fn Session.run(edit self, request: Request, running: Revision) -> Text {
  match request {
    :change(change) => @change(change, running)
    :show_candidate => return ok(@candidate_or(running).tree.lines())
    :show_running => return ok(running.tree.lines())
    :validate => validation.check(@candidate_or(running).tree)
    :diff => return ok(differences.between(running.tree, @candidate_or(running).tree))
    :plan => return ok(step_lines(running.tree, @candidate_or(running).tree))
    :discard | :quit => @candidate = none
    :commit => {
      candidate = @candidate_or(running)
      number = state.change(router => router.commit(candidate))
      @candidate = none
      return ok_revision(number)
    }
  }

  ok()
}

fn Session.candidate_or(self, running: Revision) -> Candidate {
  @candidate else running.to_candidate()
}

fn Session.change(edit self, change: edits.Edit, running: Revision) {
  if edit @candidate is some(candidate) { return edits.apply(edit candidate.tree, change) }
  var candidate = @candidate_or(running)
  edits.apply(edit candidate.tree, change)
  @candidate = candidate
}

fn step_lines(from: Tree, to: Tree) -> List<Text> {
  validation.check(to)
  plan.between(from, to).map(step => step.line())
}
