import server/scenarios
import ./scenes { add_animal, admin, define_field, save_home, sign_up, with_server }

with scenarios

test "a pet can be removed from a profile that's full" {
  set_time_limit(120s)
  with_server(() => {
    (root, ann) = (admin(), sign_up("ann"))
    _ = save_home(ann, 1, `{}`, `{"Tom":{}}`)
    for i in 0..33 {
      define_field(root, "home/n{i}", "text")
      note = "a".repeat(if i < 32 { 2_000 } else { 1_192 })
      expect ann.patch("/home", "\{\"answers\":\{\"n{i}\":\"{note}\"}}").status() == 200
    }

    expect ann.patch("/home", `{"name":"anne"}`).status() == 413
    expect ann.patch("/home", `{"pets":{"Tom":null}}`).status() == 200
  })
}

// Answers to n0 to n32, which with `rest` make a profile of just this size.
fn notes_to_fill(size: Int, rest: Str) -> Text {
  full = List.filled_by(32, i => "\"n{i}\":\"{"a".repeat(2_000)}\",").join("")
  last = "a".repeat(size - "{rest}\"answers\":\{{full}\"n32\":\"\"}}".size)
  "{full}\"n32\":\"{last}\""
}

test "the limit is on the profile that would be saved, whatever nulls were sent" {
  set_time_limit(120s)
  is_home = each(true, false)
  with_server(() => {
    root = admin()
    (side, rest) = if is_home {
      ("home", `{"name":"root","capacity":1,"pets":{"Tom":{}},`)
    } else {
      ("animal", `{"name":"Rex",`)
    }

    for i in 0..34 { define_field(root, "{side}/n{i}", "text") }
    define_field(root, "animal/calm", "yes_no")
    _ = save_home(root, 1, `{}`, `{"Tom":{}}`)
    path: Text = if is_home { "/home" } else { "/animals/{add_animal(root, "Rex", `{}`)}" }

    // Each of these closes `answers`, and saves nothing.
    var endings: List<Text> = [`}}`, `,"n33":null}}`]
    if is_home {
      endings += [`},"pets":{"Bob":null}}`, `},"pets":{"Tom":{"calm":null}}}`]
    }

    for ending in endings {
      for (size, status) in [(65_535, 200), (65_536, 200), (65_537, 413)] {
        (first, last) = notes_to_fill(size, rest).cut_last(',')
        expect root.patch(path, `{"answers":{"n32":null,` + first + `}}`).status() == 200
        expect root.patch(path, `{"answers":{` + (last else "") + ending).status() == status
      }
    }
  })
}

test "only an answer that's sent is given for the options that have been added" {
  added = json.decode<Added>(`{"sent":["a","b"],"kept":["a","b"],"old":["a"],"gone":["a"]}`)
  answers = json.decode<Answers>(`{"sent":[],"kept":[],"old":[],"plain":[]}`)
  named = json.decode<SentAnswers>(`{"sent":[],"plain":[],"gone":null}`)
  before = json.decode<OptionsSeen>(`{"sent":1,"kept":1,"gone":1}`)
  expect json.encode(options_seen(added, answers, named, before)) == `{"sent":2,"kept":1}`
}
