// Which admin may dismiss which, when several have been added at different starts.
import server/members
import server/saved_state
import server/scenarios { TestClient, anonymous, kill, move_clock, run_command, start }
import ./main
import ./scenes { log_in, open_ticket, with_supervised_desk }
import ./state { database }

fn restart_as(name: Str) {
  start(["ADMIN_NAME={name}", "ADMIN_PASSWORD={name} password"])
}

// Returns the status, and for a 403 its code.
fn dismissal(admin: TestClient, name: Str) -> Text {
  reply = admin.delete("/supervisors/{name}")
  if reply.status() == 403 { "403 {reply.text_at("error")}" } else { "{reply.status()}" }
}

test "a new admin dismisses the old one, whom neither a token nor a restart lets back in"
    with scenarios {
  with_supervised_desk(() => {
    boss = log_in("boss")
    path = "/tickets/{open_ticket(log_in("ann"))}"
    restart_as("chief")
    chief = log_in("chief")
    expect dismissal(boss, "chief") == "403 outranked"
    expect dismissal(chief, "boss") == "204"
    expect boss.get(path).status() == 404 and boss.get("/reports/open").status() == 403

    restart_as("boss")
    expect [log_in("boss"), chief, log_in("sue")].map(reader => reader.get(path).status())
      == [404, 200, 200]
  })
}

test "the latest admin outranks all the others" with scenarios {
  with_supervised_desk(() => {
    for name in ["chief", "chief", "head"] { restart_as(name) }
    expect dismissal(log_in("sue"), "boss") == "403 forbidden"
    expect dismissal(log_in("chief"), "head") == "403 outranked"
    expect dismissal(log_in("head"), "chief") == "204"
      and dismissal(log_in("head"), "boss") == "204"
  })
}

test "a start changes no password, and makes no admin of someone who has joined" with scenarios {
  with_supervised_desk(() => {
    start(["ADMIN_PASSWORD=another password"])
    expect anonymous().post("/login", "name=boss&password=another+password", :form).status() == 401
    restart_as("ann")
    expect log_in("ann").get("/reports/open").status() == 403
    expect dismissal(log_in("boss"), "sue") == "204"
  })
}

// Earlier builds gave every admin role 2, and saved nothing else about them.
fn start_of_earlier_build(_program: Str) -> u8 {
  {
    with saved_state.Store = database.open() {
      members.add_admin_from_env("ADMIN_NAME", "ADMIN_PASSWORD", database, role: 2)
      database.close()
    }
  } catch _ {
    return 1
  }

  0
}

fn start_earlier_build_as(name: Str) {
  settings = "DATA=data ADMIN_NAME={name} ADMIN_PASSWORD='{name} password'"
  expect run_command(settings, program: "earlier").exit_code == 0
}

type Name = boss | chief | head | alpha
data Start { name: Name, is_earlier_build: Bool, sets_clock_back: Bool }
type Step = restart(Start) | dismiss(by: Name, whom: Name)
type Steps = List<Step> where it.size <= 12

// `added` is in the order that they were.
data Roster { added: List<Name> = [], dismissed: List<Name> = [] }

fn Roster.restart(edit self, how: Start) {
  kill()
  if how.sets_clock_back { move_clock(-1h) }
  if how.is_earlier_build {
    start_earlier_build_as(how.name.name)
    start(["ADMIN_NAME=boss", "ADMIN_PASSWORD=boss password"])
  } else {
    restart_as(how.name.name)
  }

  @added.push_unique(how.name)
}

fn Roster.dismiss(edit self, by: Name, whom: Name) {
  own_place = @added.find(by) else return
  their_place = @added.find(whom) else return
  expected = if @dismissed.has(by) {
    "403 forbidden"
  } else if their_place < own_place or @dismissed.has(whom) {
    "204"
  } else {
    "403 outranked"
  }

  expect dismissal(log_in(by.name), whom.name) == expected
  if expected == "204" { @dismissed.push_unique(whom) }
}

// It starts with a few admins, and ends with each trying it on each, so that short histories test
// those too.
test "whatever starts there have been, an admin dismisses just the admins who were added earlier" (
  first_starts: [Start; 3],
  steps: Steps,
) with scenarios {
  set_time_limit(2m)
  settings = ["ADMIN_NAME=boss", "ADMIN_PASSWORD=boss password"]
  scenarios.run(main.main, settings: settings, other_programs: start_of_earlier_build, () => {
    var roster = Roster { added: [:boss] }
    for how in first_starts { roster.restart(how) }
    for step in steps {
      match step {
        :restart(how) => roster.restart(how)
        :dismiss(by, whom) => roster.dismiss(by, whom)
      }
    }

    for by in copy roster.added {
      for whom in Name.all { roster.dismiss(by, whom) }
    }

    for name in roster.added {
      expect log_in(name.name).get("/reports/open").status()
        == if roster.dismissed.has(name) { 403 } else { 200 }
    }
  })
}
