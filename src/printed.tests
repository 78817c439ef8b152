// The proofs stop before the report is worded, so this reads one back and checks it by the model.
import ./model { Computer, easiest_accidents, is_no_protection, miss_cost, slip_cost }
import ./worlds { World }

fn between(text: Str, before: Str, after: Str) -> Int {
  (_, some(rest)) = text.cut_text(before) else panic("the report has these words")
  rest.cut_text(after).0.to_int() else panic("and a number after them")
}

// The cell of a table's row that's under this heading.
fn cell(header: Str, row: Str, heading: Str, next_heading: Str) -> Text {
  from = header.find_bytes(heading) else panic("the table has this column")
  to = header.find_bytes(next_heading) else panic("and this one")
  row[from..to].trim()
}

fn key_in(text: Str) -> Int? { (try text.strip_prefix("k")).to_int() }

// Follows an accident's table, and returns its harm and its score.
fn check_accident(world: World, paragraph: Str) -> (Int, Int) {
  lines = paragraph.lines()
  (harm, score) = (between(lines[0], ". c", " "), between(lines[0], "score ", ","))
  header = lines[2]
  mode = between(lines[1], "(m", ")")
  var meant = Computer { mode }, real = Computer { mode }
  var last_hit: Int? = none, total = 0, extra = 0
  for row in lines[3..] {
    if row.contains("Doubling into a yes costs 0") { continue }
    aimed = key_in(cell(header, row, "Meant", "Pressed"))
    hit = key_in(cell(header, row, "Pressed", "Slip"))
    is_free = total > 0 and hit is some(key) and real.is_toward_yes(world, key)
    brushed_with = key_in(cell(header, row, "Slip", "Cost").trim_prefix("brushed with "))
    slip: (Text, Int?) = match (aimed, hit) {
      (some(key), some(other)) if key == other => ("", 0)
      (some(key), some(other)) => ("neighbor", miss_cost(world, "neighbor", key, other))
      (some(key), none) => ("dropped", slip_cost(world, "drop", key))
      (none, some(other)) if brushed_with is some(key) =>
        ("brushed with k{key}", miss_cost(world, "brush", key, other))
      (none, some(key)) if key == last_hit =>
        ("doubled", if is_free { 0 } else { slip_cost(world, "double", key) })
      else => panic("each row is a move that a hand can make")
    }

    cost = cell(header, row, "Cost", "The computer").to_int() else 0
    expect slip.0 == cell(header, row, "Slip", "Cost") and slip.1 == cost
    ran = if hit is some(key) { real.press(world, key) } else { none }
    expect ran == if row.contains("runs c") { between(row, "runs c", " ") } else { none }

    if ran == harm { extra += 1 }
    if aimed is some(key) and meant.press(world, key) == harm { extra -= 1 }
    total += cost
    last_hit = hit
  }

  expect total == score and extra > 0 and meant.is_idle()
  expect lines[0].ends_with(", too easy") == (score < safe_score(world))
  (harm, score)
}

fn safe_score(world: World) -> Int {
  world.safe else (1 + (world.slips.values().max() else panic("a world has slips")))
}

fn weak_count(world: World) -> Int {
  List.filled_by(world.shortcuts.size, id => is_no_protection(world, id)).count(weak => weak)
}

// Checks a report that shows every accident, and returns whether it should be an all-clear.
pub fn check_report(world: World, report: Str) -> Bool {
  expected = easiest_accidents(world).map((ends, effort) => (ends.2, effort.0))
  shown = report.split_text("\n\n")
    .filter(paragraph => paragraph.contains("Intended: "))
    .map(paragraph => check_accident(world, paragraph))
  expect shown.sorted() == expected.sorted() and shown.map(each => each.1).is_sorted()

  for id, shortcut in world.shortcuts {
    if not shortcut.is_harmful { continue }
    easiest = expected.filter(each => each.0 == id).min()
    words = if easiest is some((_, score)) { "score {score}," } else { "out of reach" }
    expect report.lines().any(line => line.starts_with("c{id} (") and line.contains(words))
  }

  easy = expected.count(each => each.1 < safe_score(world))
  expect report.starts_with(if easy == 0 { "No accident" } else { "{easy} accident" })
  expect report.count("NO PROTECTION") == weak_count(world)

  is_all_clear = easy == 0 and weak_count(world) == 0
  limit =
    "\n\nHarm was only looked for in the command with the first slip and {world.unnoticed} more."
  expect report.ends_with("{limit}\nRaise 'unnoticed' in the file to look further.\n")
    == is_all_clear
  expect report.contains(limit) == is_all_clear
  is_all_clear
}
