// Runs the command on a simulated machine, and reads back what it wrote. Call these inside
// `main.with_tool`.
import server/scenarios { CommandResult, main_host, read_file, run_command, write_file }

// This has nine lines, and no facts or endorsements.
pub const home_base = """
  base B-1: Home Policy
    clause house: Your house
      | We cover the [dwelling] up to \{limit House: $200,000}.
    clause flood: Flood
      | We do not cover the overflow of a river.
    clause roof: Roofs
      | We pay for a new roof.
    term dwelling
      | The house that you live in.

  """

// Each table of homes begins with its header. The library is lib/a.txt, and the old one old/a.txt.
pub fn run_on(
  contents: Str,
  homes: [Str],
  old_library: Str? = none,
  old_homes: [Str]? = none,
) -> CommandResult {
  write_file("lib/a.txt", contents)
  write_file("homes.csv", "{homes.join("\n")}\n")
  var command = "lib homes.csv out"
  if old_library is some(was) {
    write_file("old/a.txt", was)
    command += " --old-library old"
  }

  if old_homes is some(rows) {
    write_file("old.csv", rows.join("\n"))
    command += " --old-homes old.csv"
  }

  run_command(command)
}

pub fn has_folder(path: Str) -> Bool { main_host().edit_disk(disk => disk.is_folder(path)) }

// The run stopped at this mistake in its inputs, and wrote nothing.
pub fn expect_refused(ran: CommandResult, message: Str) {
  expect ran == CommandResult { exit_code: 2, stderr: "policies: {message}\n" }
  expect not has_folder("out")
}

pub fn document(path: Str) -> Text { read_file("out/{path}.txt") else panic("there's no {path}") }

// The wording of the clause with this number, with each paragraph on one line.
pub fn paragraphs(home: Str, number: Str) -> List<Text> {
  text = document("{home}/policy")
  rest = text.cut_text("\n{number} ").1 else panic("{home} has no clause {number}")
  lines = rest.lines()
  below = lines[1..]
  end = below.find_where(line => line.get(0)?.is_digit() == true) else below.size
  below[..end]
    .split_where(line => line.is_empty())
    .filter(rows => not rows.is_empty())
    .map(rows => rows.map(row => row.trim_start()).join(" "))
}

// The rows of the summary, without their layout.
pub fn limits_of(home: Str) -> List<Text> {
  text = document("{home}/limits")
  rows = text.cut_text("Clause\n").1 else panic("{home} has no limits")
  plain_lines(rows)
}

// The lines below the notice's title, without their layout.
pub fn notice_for(home: Str) -> Text {
  text = document("{home}/changes")
  body = text.strip_prefix("Home Policy (B-1)\nNotice of changes for home {home}\n")
    else panic("the title is wrong in {text}")
  plain_lines(body).join("\n")
}

fn plain_lines(text: Str) -> List<Text> {
  text.lines().filter(line => not line.is_blank()).map(line => line.words().list().join(" "))
}
