// Starts the server on data that an earlier build saved, when an agent could go off duty and keep
// running tickets.
//
// That build wrote old_data/ in a scene like `with_one_hour_tier`. Ann opened four tickets at
// 09:00. Eve took the first two, Ada the third and Ned the fourth. At 09:05 Eve asked a question on
// the second, and she, Ada and Max went off duty.
import server/scenarios { anonymous, checkpoint, kill, move_clock, start, wait_for }
import ./main
import ./replies { each_shown }
import ./scenes { log_in, next, set_duty }

const saved_files = embed "old_data/"

// The server is yet to start, and it's 09:35.
fn with_old_data(scene: fn()) {
  paths = saved_files.map(((name, _)) => "data/{name}")
  files = List.filled_by(paths.size, i => (paths[i][..], saved_files[i].1))
  scenarios.run(main.main, autostart: false, files: files, () => {
    move_clock(35m + 1s)
    scene()
  })
}

// Returns each of Ann's tickets, oldest first, as its status, its agent and its minutes used.
fn tickets_seen() -> List<Text> {
  each_shown(log_in("ann").get("/tickets"), "tickets", "status agent minutes_used").reversed()
}

// What they should be once this many minutes have passed since 09:00.
fn mended(minutes: Int) -> List<Text> {
  queued = "queued null {minutes}"
  [queued, "awaiting_customer eve 5", queued, "assigned ned {minutes}"]
}

test "running tickets that were saved with off-duty agents are in the queue after a start"
    with scenarios {
  with_old_data(() => {
    start([])
    expect tickets_seen() == mended(35)
    max = log_in("max")
    set_duty(max, true)
    expect next(max) == log_in("ann").get("/tickets").text_at("tickets.3.id")
  })
}

test "whatever cuts the first start short, the next one finishes the job" with scenarios {
  with_old_data(() => {
    began = checkpoint().at
    simulate(() => start([]))  // It may take a minute to try again.
    wait_for(10s, () => anonymous().get("/healthz").end is :status(200))
    expect tickets_seen() == mended(35 + (checkpoint().at - began) / 60_000)
  })
}

test "a start costs those tickets no time, even while the machine's clock is wrong" with scenarios {
  with_old_data(() => {
    move_clock(24h)
    start([])
    kill()
    move_clock(-24h)
    start([])
    expect tickets_seen() == mended(35)
  })
}

test "a ticket that was saved with no min_grade has novice" with scenarios {
  with_old_data(() => {
    start([])
    listed = log_in("ann").get("/tickets")
    for i in 0..4 { expect listed.text_at("tickets.{i}.min_grade") == "novice" }
  })
}
