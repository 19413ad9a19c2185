import ./hospital { ward }
import ./rules/register { Register }

fn only_row(register: Register) -> Text { spreadsheet(Outlook(register)).lines()[1] }

test "a promise that its known steps break has their chain" {
  register = ward(
    [
      ("App", 30, :unknown, "Slow Vague"), ("Slow", 90, :unknown, ""),
      ("Vague", none, :unknown, ""),
    ],
    100,
    none,
  )
  expect only_row(register).contains(",At least 20 min,Slow > App; No restore time: Vague,")
}

test "two circles aren't named as one" {
  register = ward(
    [
      ("App", 1, :unknown, "A C"), ("A", 1, :unknown, "B"), ("B", 1, :unknown, "A"),
      ("C", 1, :unknown, "C"),
    ],
    60,
    none,
  )
  expect only_row(register).contains("Circle: A, B; Circle: C")
}

test "a broken promise about data names the backup that's to blame" {
  register = ward([("App", 1, :interval(15), "Disk"), ("Disk", 1, :interval(240), "")], 60, 60)
  expect only_row(register).ends_with(",1 h,4 h,3 h,Disk (backed up every 4 h)")
}
