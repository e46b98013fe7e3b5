import server/scenarios { move_clock }
import ./desks { with_one_agent }
import ./scenes { log_in, open_ticket, sign_up, with_server }

test "a supervisor replaces the calendar, and everyone can read it" with scenarios {
  with_server(() => {
    (boss, ann) = (log_in("boss"), sign_up("ann"))
    expect ann.get("/calendar").json_at("hours.4")
      == `{"day":"friday","opens":"09:00","closes":"17:00"}`

    calendar =
      `{"time_zone":"Asia/Tokyo","hours":[{"day":"sunday","opens":"08:30","closes":"24:00"}],`
        + `"holidays":["2027-03-07"]}`
    expect ann.put("/calendar", calendar).status() == 403
    expect boss.put("/calendar", calendar).status() == 204
    expect boss.put("/calendar", calendar.replace("Tokyo", "Atlantis")).status() == 400
    expect ann.get("/calendar").body == calendar
  })
}

test "a calendar that leaves out its holidays has none, from when it's set" with scenarios {
  with_one_agent(() => {
    (boss, ann) = (log_in("boss"), log_in("ann"))
    mondays = `{"time_zone":"UTC","hours":[{"day":"monday","opens":"09:00","closes":"17:00"}]}`
    with_holiday = mondays.replace("]}", `],"holidays":["2027-03-01"]}`)
    expect boss.put("/calendar", with_holiday).status() == 204
    path = "/tickets/{open_ticket(ann)}"
    move_clock(30m)
    expect boss.put("/calendar", mondays).status() == 204
    expect ann.get("/calendar").json_at("holidays") == "[]"
    expect ann.get(path).int_at("minutes_used") == 0
    move_clock(10m + 1s)
    expect ann.get(path).int_at("minutes_used") == 10
  })
}
