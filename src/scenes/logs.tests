// Sending and reading an attempt's log.
import json
import server/scenarios
import /src/main { with_server }
import /src/samples { one_job }
import ./team { begin, failure, new_team, send_log, success }

with scenarios

test "a log only grows, and a repeated piece is saved once" {
  with_server(() => {
    team = new_team("ann")
    (runner, _) = (team.add_runner("mini", ["mac"]), team.submit())
    attempt = begin(runner, "build")
    for _ in 0..2 { expect send_log(runner, attempt, 0, "é ").status() == 204 }
    for offset in [0, 2, 4] {
      expect send_log(runner, attempt, offset, "ok").status() == 409
    }

    expect send_log(runner, attempt, 3, "ok").status() == 204
    expect send_log(team.add_runner("other", ["mac"]), attempt, 5, "forged").status() == 404

    expect runner.post("{attempt}/result", success).status() == 204
    expect send_log(runner, attempt, 5, "late").status() == 409
    expect team.log_of(attempt).json_at("pieces")
      == `[{"offset":0,"text":"é "},{"offset":3,"text":"ok"}]`
  })
}

test "a log starts empty, takes no empty piece, and ends where its last piece does" {
  with_server(() => {
    team = new_team("ann")
    (runner, _) = (team.add_runner("box", []), team.submit(one_job))
    attempt = begin(runner, "only")
    expect team.log_of(attempt).body == `{"pieces":[],"next_offset":0,"is_complete":false}`
    empty = send_log(runner, attempt, 0, "")
    expect empty.status() == 400 and empty.text_at("field") == "text"

    expect send_log(runner, attempt, 0, "abc").status() == 204
    expect runner.post("{attempt}/result", success).status() == 204
    expect send_log(runner, attempt, 0, "abc").status() == 204
    expect team.log_of(attempt, "?offset=99").body
      == `{"pieces":[],"next_offset":3,"is_complete":true}`
  })
}

test "a reader follows a log as it grows" {
  with_server(() => {
    team = new_team("ann")
    (runner, _) = (team.add_runner("mini", ["mac"]), team.submit())
    attempt = begin(runner, "build")
    _ = send_log(runner, attempt, 0, "one")
    expect team.log_of(attempt, "?offset=3").body
      == `{"pieces":[],"next_offset":3,"is_complete":false}`

    _ = send_log(runner, attempt, 3, "two")
    _ = runner.post("{attempt}/result", success)
    expect team.log_of(attempt, "?limit=1").contains(`"next_offset":3,"is_complete":false`)
    expect team.log_of(attempt, "?offset=3").body
      == `{"pieces":[{"offset":3,"text":"two"}],"next_offset":6,"is_complete":true}`
  })
}

test "a reader who asks for a log's last bytes gets them" {
  with_server(() => {
    team = new_team("ann")
    (runner, _) = (team.add_runner("mini", ["mac"]), team.submit())
    attempt = begin(runner, "build")
    for (offset, text) in [(0, "one "), (4, "two error")] {
      _ = send_log(runner, attempt, offset, text)
    }

    _ = runner.post("{attempt}/result", failure)
    expect team.log_of(attempt, "?offset=8").body
      == `{"pieces":[{"offset":4,"text":"two error"}],"next_offset":13,"is_complete":true}`
  })
}

type Small = Int where 1 <= it <= 4

test "from any offset, a reader gets all the rest of a log, once" (
  sizes: [Small; 3],
  limit: Small,
) {
  with_server(() => {
    team = new_team("ann")
    (runner, _) = (team.add_runner("both", ["linux", "mac"]), team.submit())
    (attempt, other) = (begin(runner, "build"), begin(runner, "build"))
    _ = send_log(runner, other, 0, "another job's log")
    var log = ""
    for size in sizes {
      text = "abcdefghijkl"[log.size..log.size + size]
      _ = send_log(runner, attempt, log.size, text)
      log.add(text)
    }

    _ = runner.post("{attempt}/result", success)
    for first in 0..=log.size {
      var seen = "", offset: Int = first
      loop {
        page = json.parse(team.log_of(attempt, "?offset={offset}&limit={limit}").body)
        for piece in page.at("pieces").items() {
          seen.add(piece.at("text").text()[max(first - piece.at("offset").int(), 0)..])
        }

        if page.at("is_complete").bool() { break }
        expect page.at("next_offset").int() > offset
        offset = page.at("next_offset").int()
      }

      expect seen == log[first..]
    }
  })
}
