// Which admin may dismiss which, when several have been added at different starts.
import server/saved_state
import server/scenarios { Reply, TestClient, anonymous, kill, move_clock, run_command, start }
import ./desks { with_generalist, with_one_agent }
import ./main
import ./replies { outcome }
import ./scenes { appoint, log_in, next, open_ticket, profile, set_duty, sign_up, with_server }

fn restart_as(name: Str) {
  start(["ADMIN_NAME={name}", "ADMIN_PASSWORD={name} password"])
}

fn dismiss(admin: TestClient, name: Str) -> Reply { admin.delete("/supervisors/{name}") }

test "a new admin dismisses the old one, whom neither a token nor a restart lets back in"
    with scenarios {
  with_generalist(() => {
    boss = log_in("boss")
    path = "/tickets/{open_ticket(log_in("ann"))}"
    restart_as("chief")
    chief = log_in("chief")
    expect outcome(dismiss(boss, "chief")) == "403 outranked"
    expect outcome(dismiss(chief, "boss")) == "204"
    expect boss.get(path).status() == 404 and boss.get("/reports/open").status() == 403

    restart_as("boss")
    expect [log_in("boss"), chief, log_in("sue")].map(reader => reader.get(path).status())
      == [404, 200, 200]
  })
}

test "a dismissed admin who is an agent sees their own tickets until they're removed"
    with scenarios {
  with_one_agent(() => {
    (boss, ann, _) = (log_in("boss"), log_in("ann"), appoint("sue"))
    expect boss.put("/agents/boss", profile("expert", 3)).status() == 204
    set_duty(boss, true)
    (a, b) = (open_ticket(ann), open_ticket(ann))
    expect next(boss) == a

    restart_as("chief")
    chief = log_in("chief")
    expect outcome(dismiss(chief, "boss")) == "204"
    expect boss.get("/tickets/{a}").status() == 200 and boss.get("/tickets/{b}").status() == 404
    expect chief.delete("/agents/boss").status() == 204
    expect boss.get("/tickets/{a}").status() == 404
    expect log_in("sue").get("/tickets/{a}").text_at("status") == "queued"
  })
}

test "the latest admin outranks all the others" with scenarios {
  with_generalist(() => {
    for name in ["chief", "chief", "head"] { restart_as(name) }
    expect outcome(dismiss(log_in("sue"), "boss")) == "403 forbidden"
    expect outcome(dismiss(log_in("chief"), "head")) == "403 outranked"
    expect outcome(dismiss(log_in("head"), "chief")) == "204"
      and outcome(dismiss(log_in("head"), "boss")) == "204"
  })
}

test "a start changes no password, and makes no admin of someone who has joined" with scenarios {
  with_generalist(() => {
    start(["ADMIN_PASSWORD=another password"])
    expect anonymous().post("/login", "name=boss&password=another+password", :form).status() == 401
    restart_as("ann")
    expect log_in("ann").get("/reports/open").status() == 403
    expect outcome(dismiss(log_in("boss"), "sue")) == "204"
  })
}

test "a new admin outranks the old one even if the machine's clock was set back" with scenarios {
  with_server(() => {
    kill()
    move_clock(-1h)
    restart_as("chief")
    restart_as("boss")
    expect outcome(dismiss(log_in("boss"), "chief")) == "403 outranked"
    expect outcome(dismiss(log_in("chief"), "boss")) == "204"
  })
}

test "an admin is ranked however many members joined before them" with scenarios {
  set_time_limit(2m)
  with_server(() => {
    for i in 0..1_001 {
      if i == 500 { start([]) }  // An address may only join so often.
      _ = sign_up("customer-{i}")
    }

    for name in ["chief", "head"] { restart_as(name) }
    expect outcome(dismiss(log_in("head"), "chief")) == "204"
  })
}

test "an earlier admin who is appointed is left a supervisor, and a later one can't be"
    with scenarios {
  with_generalist(() => {
    restart_as("chief")
    (boss, chief) = (log_in("boss"), log_in("chief"))
    expect boss.put("/supervisors/chief", "").text_at("error") == "outranked"
    expect chief.put("/supervisors/boss", "").status() == 204
    restart_as("boss")
    expect boss.get("/reports/open").status() == 200
      and outcome(dismiss(boss, "sue")) == "403 forbidden"
  })
}

// Earlier builds gave every admin role 2, and saved nothing else about them.
fn start_of_earlier_build(_program: Str) -> u8 {
  {
    with saved_state.Store = database.open() {
      members.add_admin_from_env("ADMIN_NAME", "ADMIN_PASSWORD", database, role: 2)
      database.close()
    }
  } catch _ {
    return 1
  }

  0
}

// Neither has been started yet.
fn with_both_builds(scene: fn()) {
  scenarios.run(main.main, autostart: false, other_programs: start_of_earlier_build, scene)
}

fn start_earlier_build_as(name: Str) {
  settings = "DATA=data ADMIN_NAME={name} ADMIN_PASSWORD='{name} password'"
  expect run_command(settings, program: "earlier").exit_code == 0
}

test "whatever cuts a start short, the admins end up in the order that they were added"
    with scenarios {
  with_both_builds(() => {
    for name in ["boss", "chief"] { start_earlier_build_as(name) }
    simulate(() => restart_as("head"))
    restart_as("head")
    (boss, chief, head) = (log_in("boss"), log_in("chief"), log_in("head"))
    expect outcome(dismiss(boss, "chief")) == "403 outranked"
      and outcome(dismiss(chief, "head")) == "403 outranked"
    expect outcome(dismiss(chief, "boss")) == "204" and outcome(dismiss(head, "chief")) == "204"
  })
}

type Name = boss | chief | head | alpha

// An earlier build saved only the time that it added an admin, so a slow clock there can't be told.
type Server = earlier_build | this_build | this_build_with_slow_clock
data Start { name: Name, server: Server }
type Step = restart(Start) | dismiss(by: Name, whom: Name)
type Steps = List<Step> where it.size <= 12

// `added` is in the order that they were.
data Roster { added: List<Name> = [], dismissed: List<Name> = [], is_serving: Bool = false }

fn Roster.restart(edit self, how: Start) {
  if @is_serving { kill() }
  move_clock(1s)
  match how.server {
    :earlier_build => start_earlier_build_as(how.name.name)
    :this_build => restart_as(how.name.name)
    :this_build_with_slow_clock => {
      move_clock(-1h)
      restart_as(how.name.name)
      move_clock(1h)
    }
  }

  @is_serving = how.server is not :earlier_build
  @added.push_unique(how.name)
}

fn Roster.dismiss(edit self, by: Name, whom: Name) {
  own_place = @added.find(by) else return
  their_place = @added.find(whom) else return
  if not @is_serving { @restart(Start { name: by, server: :this_build }) }
  expected = if @dismissed.has(by) {
    "403 forbidden"
  } else if their_place < own_place or @dismissed.has(whom) {
    "204"
  } else {
    "403 outranked"
  }

  expect outcome(dismiss(log_in(by.name), whom.name)) == expected
  if expected == "204" { @dismissed.push_unique(whom) }
}

// It starts with a few admins, and ends with each trying it on each, so that short histories test
// those too.
test "whatever starts there have been, an admin dismisses just the admins who were added earlier" (
  first_starts: [Start; 4],
  steps: Steps,
) with scenarios {
  set_time_limit(2m)
  with_both_builds(() => {
    var roster = Roster {}
    for how in first_starts { roster.restart(how) }
    for step in steps {
      match step {
        :restart(how) => roster.restart(how)
        :dismiss(by, whom) => roster.dismiss(by, whom)
      }
    }

    for by in copy roster.added {
      for whom in Name.all { roster.dismiss(by, whom) }
    }

    for name in roster.added {
      expect log_in(name.name).get("/reports/open").status()
        == if roster.dismissed.has(name) { 403 } else { 200 }
    }
  })
}
