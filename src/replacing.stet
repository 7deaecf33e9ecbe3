// What a submission with `replace` does to the older runs of its name.
import error
import server/private_rows { Private }
import server/saved_state { Tx }
import ./access
import ./run { Run }
import ./run_steps
import ./state { SavedRun, State }

// Cancels the project's running runs of that name, in favor of one that's about to be added.
pub fn cancel_older(edit state: State, tx: Tx, project: Str, name: Str, new_id: Str) {
  // No run of another name or project is touched, and nor is one that has ended or is canceling.
  claim every key: (Text, Text) {
    (was, now) = ((old state).runs.row(key), state.runs.row(key))
    identical(now, was)
      or (key.0 == project and is_running_as(name, was) and is_replaced(was, now, new_id))
  }

  // None of the rest is missed.
  claim if succeeds {
    every key: (Text, Text) {
      was = (old state).runs.row(key)
      if key.0 == project and is_running_as(name, was) {
        is_replaced(was, state.runs.row(key), new_id)
      }
    }
  }

  claim identical(state.runs, (old state).runs) or state.role(project, tx.user_id) == :maintainer

  submitter = access.for_change(state, tx, project, :submit)
  under_way = state.runs.all_with_key(it => it.under_way, project).keys()
  for done, key in under_way {
    invariant every each: (Text, Text) {
      (was, now) = ((old state).runs.row(each), state.runs.row(each))
      identical(now, was)
        or (each.0 == project and is_running_as(name, was) and is_replaced(was, now, new_id))
    }

    invariant every at in 0..done {
      was = (old state).runs.row(under_way[at])
      if is_running_as(name, was) { is_replaced(was, state.runs.row(under_way[at]), new_id) }
    }

    saved = submitter.open(state.runs.get(key))
    if saved.name != name or saved.progress.is_canceled { continue }

    // A developer may submit a run, but only a maintainer may cancel one.
    _ = access.for_change(state, tx, project, :maintain) catch _ {
      fail error.forbidden(
        "replace would cancel a run, which takes a maintainer",
        code: "not_allowed",
      )
    }

    state.runs.put(key, Private(project, replaced(saved, new_id)))
  }
}

fn replaced(saved: SavedRun, new_id: Str) -> SavedRun {
  claim result.replaced_by == new_id and result.progress.is_canceled
  claim starts_and_loses_nothing(saved.progress, result.progress)

  var progress = saved.progress
  progress.cancel()
  SavedRun { ..saved, progress, replaced_by: new_id }
}

pub spec fn is_running_as(name: Str, stored: Private<SavedRun>?) -> Bool {
  saved = saved_in(stored) else return false
  saved.name == name and not saved.progress.has_ended() and not saved.progress.is_canceled
}

pub spec fn is_replaced(was: Private<SavedRun>?, now: Private<SavedRun>?, new_id: Str) -> Bool {
  earlier = saved_in(was) else return false
  later = saved_in(now) else return false
  now?.owner == was?.owner
    and later.replaced_by == new_id
    and later.progress.is_canceled
    and starts_and_loses_nothing(earlier.progress, later.progress)
}

// Only jobs that were waiting or ready have changed, and none of them has started.
spec fn starts_and_loses_nothing(was: Run, now: Run) -> Bool {
  run_steps.has_same_shape(was.steps, now.steps)
    and identical(now.links, was.links)
    and every at, step in was.steps {
      every index, job in step.jobs {
        later = now.steps[at].jobs[index]
        later == job
          or (job.status is :waiting | :ready and later.status is :waiting | :ready | :canceled)
      }
    }
}

pub spec fn saved_in(stored: Private<SavedRun>?) -> SavedRun? {
  row = try stored
  row.read(private_rows.read_as(row.owner))
}
