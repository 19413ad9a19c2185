import messages
import ./hospital { ward }
import ./rules/register { DepartmentId, Promise, PromiseId, Records, Register }
import ./rules/sketch {
  Sketch, Small, Suppliers, every_chain, every_path, has_repeat, length_of, sketched,
  unmarked_paths, with_and_without_suppliers,
}

with Intl = messages.English {}

fn only_row(register: Register) -> List<Text> { csv.rows(spreadsheet(Outlook(register)), ',')[1] }

test "a promise that its known steps break has their chain" {
  register = ward(
    [
      ("App", 30, :unknown, "Slow, Vague"), ("Slow", 90, :unknown, ""),
      ("Vague", none, :unknown, ""),
    ],
    100,
    none,
  )
  expect only_row(register)[5..7] == ["At least 20 min", "Slow > App; No restore time: Vague"]
}

test "two circles aren't named as one" {
  register = ward(
    [
      ("App", 1, :unknown, "A, C"), ("A", 1, :unknown, "B"), ("B", 1, :unknown, "A"),
      ("C", 1, :unknown, "C"),
    ],
    60,
    none,
  )
  expect only_row(register)[6] == "Circle: A, B; Circle: C"
}

test "a broken promise about data names the backup that's to blame" {
  register = ward([("App", 1, :interval(15), "Disk"), ("Disk", 1, :interval(240), "")], 60, 60)
  expect only_row(register)[7..] == ["1 h", "4 h", "3 h", "Disk (backed up every 4 h)", ""]
}

test "the last column has the backups that aren't counted, alphabetically whatever their case" {
  register = ward(
    [
      ("App", 1, :interval(15), "Log*, dns*, Fine*, Cache*"),
      ("Log", 1, :not_backed_up, ""),
      ("dns", 1, :interval(61), ""),
      ("Fine", 1, :interval(60), ""),
      ("Cache", 1, :unknown, ""),
    ],
    60,
    60,
  )
  expect csv.rows(spreadsheet(Outlook(register)), ',').map(cells => cells[10..].join(" | ")) == [
    "Weak backups | Backups not counted",
    " | Cache (backup interval unknown), dns (backed up every 1 h 1 min), Log (not backed up)",
  ]
}

test "every row names what a slow model blames" (
  sketches: [Sketch; 6],
  is_tidy: Bool,
  due: Small,
  loss_limit: Small,
  suppliers: Suppliers,
) {
  systems = each(with_and_without_suppliers(sketched(sketches, is_tidy), suppliers))
  (top, department) = (SystemId("5"), DepartmentId("ward"))
  var records = Records { systems }
  records.departments[department] = "Ward"
  records.promises[PromiseId("only")] = Promise {
    department,
    system: top,
    back_within: due,
    loss_limit,
  }

  cells = only_row(Register.from_records(records))
  reasons = cells[6].split_text("; ").list()

  paths = every_path(systems, [top])
  if paths.any(path => has_repeat(path)) {
    on_circles = Set.of(paths.flat_map(path => {
      first = path.find(path[path.size - 1]) else 0
      if has_repeat(path) { copy path[first..] } else { [] }
    }))

    named = reasons.map(reason => ids_in(reason.replace("Circle: ", ""), ", "))
    expect Set.of(named.flat_map(members => members)) == on_circles
    for members in named {
      for member in members {
        expect every_path(systems, [member]).any(path => path.has(members[0]))
      }
    }
  } else {
    chains = every_chain(systems, top)
    longest = chains.map(chain => length_of(systems, chain)).max() else 0
    if longest > due {
      chain = ids_in(reasons[0], " > ").reversed()
      expect chains.has(chain) and length_of(systems, chain) == longest
    }
  }

  counted = Set.of(unmarked_paths(systems, top).flat_map(path => path))
  weak = Set.of(paths.flat_map(path => path)).keys().filter(id => match systems[id].backup {
    :interval(length) => length > loss_limit
    :keeps_no_data => false
    else => true
  })

  blamed = ids_in(cells[10], ", ")
  expect Set.of(blamed) == Set.of(weak.filter(id => counted.has(id)))
  expect ids_in(cells[11], ", ") == weak.filter(id => not counted.has(id)).sorted_by(id => Text(id))
}

// A sketched system's name is its id. Anything after a name, such as its backup, is left out.
fn ids_in(cell: Str, separator: Str) -> List<SystemId> {
  if cell.is_empty() { return [] }
  cell.split_text(separator).list().map(part => SystemId(part.cut(' ').0))
}
