import telltale { Collection }
import ./directory { directory, label, lee }

const lee_in_sales = `{"version":1,"required":["name"],"preferred":["team","city","email"],`
  + `"records":[{"id":1,"attributes":[["name","Lee"],["team","Sales"],["city","Oslo"]],`
  + `"shown":["team"]}]}`

test "a save has each record's attributes, and what its description shows" {
  var people = directory()
  _ = people.insert(1, lee("Sales", "Oslo"))
  _ = people.insert(2, lee("Legal", "Lima"))
  _ = people.remove(2)
  expect label(people, 1) == "name: Lee, team: Sales"
  expect people.save() == lee_in_sales
}

test "a save names each attribute once, and leaves out no empty list" {
  expect Collection<Int>.new().save() == `{"version":1,"required":[],"preferred":[],"records":[]}`

  var records = Collection<Text>.new(["b", "a", "b"], ["d", "a", "c", "d"])
  _ = records.insert("x", [("c", "\u{200b}"), ("c", "")])
  expect records.save()
    == `{"version":1,"required":["b","a"],"preferred":["d","c"],`
      + `"records":[{"id":"x","attributes":[["c",""]],"shown":[]}]}`
}

test "a pair is saved as a list, and what a record lacks can be shown" {
  var printers = Collection<(Text, Int)>.new([], ["tray"])
  _ = printers.insert(("Oslo", 1), [])
  _ = printers.insert(("Oslo", 2), [("tray", "A4")])
  _ = printers.remove(("Oslo", 2))
  expect printers.save()
    == `{"version":1,"required":[],"preferred":["tray"],`
      + `"records":[{"id":["Oslo",1],"attributes":[],"shown":["tray"]}]}`
}
