import server/scenarios
import ./scenes { log_in, sign_up, with_server }

test "a supervisor replaces the calendar, and everyone can read it" with scenarios {
  with_server(() => {
    (boss, ann) = (log_in("boss"), sign_up("ann"))
    expect ann.get("/calendar").json_at("hours.4")
      == `{"day":"friday","opens":"09:00","closes":"17:00"}`

    calendar =
      `{"time_zone":"Asia/Tokyo","hours":[{"day":"sunday","opens":"08:30","closes":"24:00"}],`
        + `"holidays":["2027-03-07"]}`
    expect ann.put("/calendar", calendar).status() == 403
    expect boss.put("/calendar", calendar).status() == 204
    expect boss.put("/calendar", calendar.replace("Tokyo", "Atlantis")).status() == 400
    expect ann.get("/calendar").body == calendar
  })
}
