// Something in a save's list of pearls.
type Entry =
  | real(Pearl)
  | annotated(Pearl, json.Sample)
  | unknown_prize(Pearl)
  | unknown_ball(Pearl)
  | no_ball(Pearl)
  | junk(json.Sample)

fn pearl_text(ball: Str, prize: Str) -> Text { json.fill(`{"ball": ?, "prize": ?}`, ball, prize) }

fn entry_text(entry: Entry) -> Text {
  match entry {
    :real(it) => pearl_text(it.ball.name, it.prize.name)
    :annotated(it, note) =>
      json.fill(`{"prize": ?, "note": ?, "ball": ?}`, it.prize.name, note.tree(), it.ball.name)
    :unknown_prize(it) => pearl_text(it.ball.name, "gold")
    :unknown_ball(it) => pearl_text("moon", it.prize.name)
    :no_ball(it) => json.fill(`{"prize": ?}`, it.prize.name)
    :junk(sample) => "[{sample.tree().json()}]"
  }
}

fn real_pearls(entries: [Entry]) -> Set<Pearl> {
  Set.of(entries.filter_map(entry => match entry {
    :real(pearl) | :annotated(pearl, _) => some(pearl)
    else => none
  }))
}

fn save_text(season: Str, entries: [Entry]) -> Text {
  "\{\"season\":{season},\"pearls\":[{entries.map(entry_text).join(",")}]}"
}

test "well-formed text gives just the real pearls that it lists, whatever else it has" (
  season: json.Sample,
  entries: List<Entry>,
) {
  expect pearls_listed(save_text(season.tree().json(), entries)) == real_pearls(entries)
}

test "text that's cut short anywhere gives no pearl" (entries: List<Entry>) {
  text = save_text("null", entries[..min(entries.size, 3)])
  for size in 0..text.size { expect pearls_listed(text.first_bytes(size)).is_empty() }
}

const honor = Pearl { ball: :bare, prize: :honor }

test "text is well formed however deep it is, and even if it repeats a name" {
  deep = "[".repeat(20_000) + "]".repeat(20_000)
  season = each(deep, `1,"season":2`, `{"a":1,"a":2}`, `"\ud83d"`, "1e999", `1,"pearls":[]`)
  expect pearls_listed(save_text(season, [:real(honor)])) == Set.of([honor])
}

test "each list of pearls counts if there are two, and a value that's no list has none" {
  invited = Pearl { ball: :reef, prize: :invited }
  lists = ["[{entry_text(:real(honor))}]", "7", "[{entry_text(:real(invited))}]", "null"]
  text = "\{{lists.map(list => "\"pearls\":{list}").join(",")}}"
  expect pearls_listed(text) == Set.of([honor, invited])
  expect pearls_listed(each("null", "7", "[]", `{}`, `{"pearls":"all"}`)).is_empty()
}
