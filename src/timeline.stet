// A run tick by tick, with a column for each router, so that a visitor can watch the numbers move.
import unicode
import ./network { Network, Sent }

pub fn draw(names: [Text], network: Network) -> Text {
  var cells_by_tick = Map<Int, List<Text>>()
  for id, router in network.routers {
    for entry in router.sent {
      edit cells =
        cells_by_tick.get_or_insert_by(entry.tick, () => List.filled<Text>(names.size, "·"))
      cells[id] = if cells[id] == "·" { label(entry) } else { "{cells[id]} {label(entry)}" }
    }
  }

  var rows: List<List<Text>> = [["tick"] + names]
  for tick in cells_by_tick.keys().sorted() { rows.push(["{tick}"] + cells_by_tick[tick]) }

  heading = "The numbers that each router took under {network.rules.scheme.name}"
  key = "(* damaged there, + issued there, x a flush)"
  "{heading} {key}\n{unicode.format_table(rows, List.filled(names.size + 1, :right))}"
}

fn label(entry: Sent) -> Text {
  mark = match entry.cause {
    :damaged => "*"
    :issued => "+"
    :held_at_start | :read_from(_, _) => ""
  }

  "{mark}{if entry.update.is_flush { "x" } else { "" }}{entry.update.number}"
}
