// An attempt's log, which its runner sends in pieces and people read as it grows.
import error
import json { Json }
import server/http { Request, Response, SignedIn }
import server/private_rows { Private }
import server/verbs { Verbs }
import ./access
import ./dispatch
import ./paging { PageSize }
import ./runner_api
import ./state { database, State }

const max_log_bytes = 64 << 20

// A page has the pieces that start within this many bytes. JSON can make them six times as long.
const page_bytes = 1 << 20

pub fn add_routes(edit router: http.Router<Text>) {
  router.with(
    runner_api.for_runners,
    group => group.write("POST /runner/attempts/:attempt_id/log", append),
  )
  router.read("GET /projects/:project/attempts/:attempt_id/log", show)
}

type LogText = Text where 1 <= it.size <= 131_072

// `offset` counts the bytes of the log that come before this piece.
data Piece is Json { offset: Size, text: LogText }

fn append(caller: SignedIn<Text>, request: Request, attempt_id: Str, piece: Piece) -> Response {
  database.write(request, caller, (state, tx) => {
    runner = access.for_runner_change(state, tx)
    inside = runner.access
    key: (Text, Text, Int) = (inside.project(), attempt_id, piece.offset)

    // A runner that got no reply sends its piece again, perhaps after the attempt is over.
    _ = runner.own_attempt(state, attempt_id)
    if state.logs.get(key) is some(saved) and inside.open(saved) == piece.text {
      return http.empty(204)
    }

    var attempt = dispatch.open_attempt(state, runner, attempt_id, tx.now)
    if piece.offset != attempt.log_size {
      fail error.conflict("the log's next offset is {attempt.log_size}", code: "wrong_offset")
    }

    attempt.log_size += piece.text.size
    if attempt.log_size > max_log_bytes {
      fail error.new(413, "a log has at most {max_log_bytes} bytes", code: "log_full")
    }

    state.logs.insert(key, Private<Text>(inside.project(), piece.text))
    state.attempts.put(inside.key(attempt_id), Private(inside.project(), attempt))
    http.empty(204)
  })
}

data Wanted is http.Query { offset: Size = 0, limit: PageSize = 50 }

// A reader asks again from `next_offset` until the log is complete.
data LogView is Json { pieces: List<Piece>, next_offset: Int, is_complete: Bool }

fn show(
  caller: SignedIn<Text>,
  request: Request,
  project: Str,
  attempt_id: Str,
  wanted: Wanted,
) -> LogView {
  database.read(request, state => {
    viewer = access.for_person(state, caller, project, :view)
    attempt = viewer.attempt(state, attempt_id)
    _ = viewer.run(state, attempt.run_id)  // A deleted run's logs may not have been purged yet.
    start = if wanted.offset < attempt.log_size {
      start_of_piece(state, project, attempt_id, wanted.offset)
    } else {
      attempt.log_size
    }

    pieces = state.logs.all()
      .from((project, attempt_id, start))
      .before((project, attempt_id, start + page_bytes))
      .limit(wanted.limit)
      .to_list()
      .map(((key, stored)) => Piece { offset: key.2, text: viewer.open(stored) })
    next_offset = pieces.last().map<Int>(last => last.offset + last.text.size) else attempt.log_size
    LogView {
      pieces,
      next_offset,
      is_complete: attempt.end is not none and next_offset == attempt.log_size,
    }
  })
}

// Returns the offset of the piece that has the byte at `offset`.
fn start_of_piece(state: State, project: Str, attempt_id: Str, offset: Size) -> Int {
  earlier = state.logs.all().under((project, attempt_id)).through((project, attempt_id, offset))
  [(_, _, start)] = earlier.reversed().limit(1).keys() else panic("a log's first piece is at 0")
  start
}
