// Rows that are too wide, and screens that are too small.
import extra/term_ui as ui
import ../test_helpers/frames { is_lit, listed }
import ../test_helpers/keys { ctrl_g, down, page_down, up }
import ../test_helpers/samples { statements, templates }
import ../view { Screen }

test "any size of screen can be drawn" {
  var screen = Screen(["a/long/path/to/a/file"], size: (each(0, 1, 5, 12), each(0, 1, 3, 5)))
  _ = screen.press(each("", ctrl_g) + "f\t\r")
  expect screen.app.is_accepted
}

test "the key help fits 80 columns, and keeps Esc and Ctrl-G beside a count of marks" {
  var screen = Screen(["one"])
  help = "Enter pick  Tab mark  Esc cancel  Ctrl-G ignored"
  expect screen.press("").text().contains("{help}  Shift-↑↓ scroll preview")
  expect screen.press("\tz").text().contains("1 marked (1 hidden)  {help}")
}

test "a long path is shortened around its lit letters" {
  var screen = Screen(List.filled_by(9, n => "web/a/long/way/down/in/the/tree/of/folders/x{n}.c"))
  expect listed(screen.press("webx"))[0] == "[web]…own/in/the/tree/of/folders/[x]0.c"
}

test "a row whose lit letters don't fit on one line goes on to the next" {
  var screen = Screen(
    ["{templates}/monthly_statement_summary.html", "{templates}/monthly_statement_summary.json"],
    size: (80, 9),
  )
  frame = screen.press("billing/invoices/templates/monthly\t")
  expect listed(frame) == [
    "* services/[billing/invoices/templates]",
    "↳ [/monthly]_statement_summary.html",
    "services/[billing/invoices/templates]",
    "↳ [/monthly]_statement_summary.json",
  ]

  highlighted = ui.highlighted_text(frame)
  expect highlighted.lines().size == 2 and highlighted.contains(".json")
}

test "a row keeps its file's name, and goes on to another line for it" {
  var screen = Screen(statements, size: (80, 24))
  expect listed(screen.press("billing/invoices/templates/mont"))[..4] == [
    "services/[billing/invoices/templates]",
    "↳ [/mont]hly_statement_00.html",
    "services/[billing/invoices/templates]",
    "↳ [/mont]hly_statement_01.html",
  ]
}

test "on any width of screen, the row under the cursor shows every lit letter" {
  paths = List.filled_by(20, n => "{templates}/monthly_{n.zero_pad(2)}.html")
  query = each("billing/invoices/templates/monthly", "svcsblngnvcstmpltsmnthly")
  var screen = Screen(paths, size: (each(20, 33, 50, 79, 80, 81, 82, 83), 16))
  _ = screen.press(query)
  for keys in ["", down, page_down, down.repeat(20), up] {
    cursor_runs = screen.press(keys).runs().flat_map(runs => runs.filter(run => run.style.reverse))
    expect cursor_runs.filter(run => is_lit(run.style)).map(run => run.text).join("") == query
  }
}

test "a row that's taller than the list shows its first lines, and can be passed" {
  var screen = Screen(["1/{templates}", "2/{templates}"], size: (24, 8))
  expect listed(screen.press(templates)) == ["1/[servi]", "↳ [ces/bil]"]
  expect listed(screen.press(down)) == ["2/[servi]", "↳ [ces/bil]"]
}
