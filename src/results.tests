// Tests of when a result is published. closing.tests checks what it says.
import server/scenarios { day, wait }
import ./scene { is_refused, log_in, publish_roof, result_of, with_server }

with scenarios

test "there's no result before closing, even for the administrator" {
  with_server(() => {
    admin = log_in("chair")
    roof = publish_roof(admin)
    wait(day - 1s)
    expect is_refused(admin.get("{roof}/result"), 409, "not_closed")
    expect admin.get(roof).text_at("status") == "open"
    expect admin.get("/tenders/nothing/result").status() == 404

    wait(1s)
    expect result_of(roof).int_at("prices.size") == 15
    expect result_of(roof).json_at("winner") == "null"
    expect admin.get(roof).text_at("status") == "closed"
  })
}
