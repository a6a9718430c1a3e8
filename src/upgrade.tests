// Opens data that was written before accounts could be retired, and while partners pooled their
// experience. On each of its two tenders, "novice" has no experience and bid 930,000 for 99%,
// "veteran" has the other 1%, and "bob" bid 950,000.
import server/scenarios { anonymous, day, wait }
import ./main
import ./scene { result_of }

with scenarios

const old_data = embed "../test/old_data/"
const old_result: [u8] = embed "../test/old_result.json"

const closed_tender = "/tenders/2512e97307a10935fcac2c20c944b21b"
const open_tender = "/tenders/469881c3081702398a0712c70b8e47bf"

test "an old result stays as it was, an open tender gets the new rule, and no firm is retired" {
  paths = old_data.map(((name, _)) => "data/{name}")
  files = List.filled_by(paths.size, i => (paths[i][..], old_data[i].1))
  scenarios.run(main.main, files: files, () => {
    expect result_of(closed_tender).text_at("bids.0.verdict") == "won"
    register = anonymous().get("/firms")
    expect register.int_at("firms.size") == 3
    for i in 0..3 { expect register.json_at("firms.{i}.retired") == "false" }

    expect anonymous().get(open_tender).text_at("status") == "open"
    wait(day)
    expect [0, 1].map(i => result_of(open_tender).text_at("bids.{i}.verdict"))
      == ["lacks_experience", "won"]
    expect result_of(closed_tender).bytes()
      == old_result.replace(`"capacity":2000`, `"capacity":2000,"committed":0`)
  })
}
