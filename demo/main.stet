// A picker of printers. It sets its labels from what each edit reports, and never rereads the rest.

import telltale { Collection, Report }

fn printer(model: Str, floor: Str, room: Str) -> List<(Text, Text)> {
  [("model", model), ("floor", floor), ("room", room)]
}

fn show(event: Str, report: Report<Text>) {
  Console.print(event)
  for change in report.changes {
    Console.print("  {change.id} is now shown as {change.after}")
  }

  for twin in report.twins { Console.print("  it can't be told from {twin}") }
  for twin in report.former_twins { Console.print("  it's no longer a twin of {twin}") }
}

fn main() {
  var printers = Collection<Text>.new(required: ["model"], preferred: ["floor", "room"])
  show("p1 arrives", printers.insert("p1", printer("Inkwell", "1", "Lobby")))
  show("p2 arrives", printers.insert("p2", printer("Inkwell", "2", "Studio")))
  show("p3 arrives", printers.insert("p3", printer("Inkwell", "2", "Library")))
  show("p4 arrives", printers.insert("p4", printer("Inkwell", "2", "Library")))
  show("p4 moves", printers.update("p4", printer("Inkwell", "3", "Attic")))
  show("p3 goes", printers.remove("p3"))
  show("A tidy", printers.tidy())

  chosen = printers.describe("p2") else panic("p2 was inserted above")
  Console.print("Looking up {chosen}")
  Console.print(match printers.find(chosen) {
    :nothing => "  no printer matches"
    :one(id) => "  it's {id}"
    :twins(ids) => "  it's any of {ids.join(", ")}, which are alike"
    :ambiguous(ids) => "  it could be {ids.join(" or ")}"
  })
}
