// Runs the real main on a simulated machine, to test its files, messages and exit codes. The tests
// in command/ do the same for what the documents say.
import server/scenarios {
  CommandResult, check_all_or_nothing, check_concurrent, read_file, run_command, write_file,
}
import ./command/running { expect_refused, has_folder, home_base, run_on }

const base_text = home_base + "fact pool: yes or no\n"
const pool_text = "endorsement E1: Pools\n  when pool = yes\n  strike term dwelling\n"

const older_roof = home_base + """
  fact roof_age: whole number
  endorsement E-1: Older Roof
    when roof_age >= 20
    replace clause roof: Older roofs
      | We pay only what the roof was worth.
  """

// Tests of other modules import this, since only this file can name `main`.
pub fn with_tool(scene: fn()) { scenarios.run(main, autostart: false, scene) }

fn with_sample_files(scene: fn()) {
  files: [(Str, Str)] = [
    ("lib/base.txt", base_text),
    ("lib/pool", pool_text),
    ("lib/.hidden", "not wording"),
    ("dry.csv", "home,pool\nH1,no\n"),
    ("mixed.csv", "home,pool\nH1,yes\nH2,no\n"),
  ]
  scenarios.run(main, autostart: false, files: files.map(x => (x.0, x.1.bytes)), scene)
}

test "an issued home gets three documents" with scenarios {
  with_sample_files(() => {
    expect run_command("lib dry.csv out") == CommandResult { stdout: "1 issued, 0 withheld\n" }
    expect read_file("out/H1/policy.txt")?.contains(`We cover the "dwelling" up to $200,000.`)
      == true
    expect read_file("out/H1/limits.txt")?.contains("$200,000") == true
    expect read_file("out/H1/trail.txt")?.contains("B-1 (base.txt:2)") == true
    expect read_file("out/H1/withheld.txt") is none
  })
}

test "a withheld home gets only its reasons, and the others go ahead" with scenarios {
  reason = "clause 'house' uses the term 'dwelling', which has no definition in this policy"
  with_sample_files(() => {
    expect run_command("lib mixed.csv out")
      == CommandResult { exit_code: 1, stdout: "H1 is withheld: {reason}\n1 issued, 1 withheld\n" }
    expect read_file("out/H1/withheld.txt") == "The policy for home H1 is withheld.\n\n- {reason}\n"
    for name in ["policy", "limits", "trail"] {
      expect read_file("out/H1/{name}.txt") is none and read_file("out/H2/{name}.txt") is not none
    }
  })
}

test "a mistake in an input stops the run before anything is written" with scenarios {
  with_sample_files(() => {
    expect run_command("lib none.csv out")
      == CommandResult { exit_code: 2, stderr: "policies: none.csv: no such file or folder\n" }

    write_file("twice.csv", "home,pool\nH1,no\nH1,no\n")
    expect run_command("lib twice.csv out") == CommandResult {
      exit_code: 2,
      stderr: "policies: twice.csv:3: the home 'H1' is already on line 2\n",
    }

    write_file("lib/pool", pool_text.replace("dwelling", "house"))
    expect run_command("lib dry.csv out") == CommandResult {
      exit_code: 2,
      stderr: "policies: pool:3: the library has no term 'house'\n",
    }

    write_file("lib/base.txt", "fact pool: yes or no")
    expect run_command("lib dry.csv out")
      == CommandResult { exit_code: 2, stderr: "policies: lib: the library has no base wording\n" }
    expect read_file("out/H1/policy.txt") is none
  })
}

test "an endorsement whose lines end in CR isn't passed over as a comment" with scenarios {
  with_sample_files(() => {
    write_file("lib/pool", "# For homes with a pool\n{pool_text}".replace("\n", "\r"))
    expect run_command("lib mixed.csv out") == CommandResult {
      exit_code: 2,
      stderr: "policies: pool:1: end each line with LF or CR LF, and no other kind of line break\n",
    }
  })
}

test "a roof age of -1 isn't taken for a new roof" with scenarios {
  with_tool(() => {
    expect run_on(older_roof, ["home,roof_age", "new,0", "unknown,-1", "old,20"]) == CommandResult {
      exit_code: 1,
      stdout: "unknown is withheld: roof_age isn't a whole number\n2 issued, 1 withheld\n",
    }

    expect has_folder("out")
    expect read_file("out/new/policy.txt")?.contains("3    ROOFS") == true
    expect read_file("out/old/policy.txt")?.contains("3    OLDER ROOFS") == true
  })
}

test "a negative number in a condition is a mistake in the library" with scenarios {
  with_tool(() => {
    ran = run_on(older_roof.replace(">= 20", ">= -1"), ["home,roof_age", "new,0"])
    expect_refused(ran, "a.txt:12: '-1' isn't a whole number")
  })
}

test "a title that ends in (in part) is a mistake in the library" with scenarios {
  with_tool(() => {
    expect_refused(
      run_on(older_roof.replace("Older Roof", "Older Roof (In Part)"), ["home,roof_age", "new,0"]),
      "a.txt:11: an endorsement's title can't end in '(in part)', "
        + "which marks one that is partly overridden",
    )
  })
}

test "an id that is too long for a folder is blamed, and not the output" with scenarios {
  with_tool(() => {
    ran = run_on(older_roof, ["home,roof_age", "{"a".repeat(255)},3", "{"b".repeat(256)},3"])
    expect_refused(ran, "homes.csv:3: a home's id can't have more than 255 characters")
  })
}

test "an id either names its home's folder, or is refused with its line" with scenarios {
  (part, is_allowed) = each(("a", true), ("7-_Z", true), ("é", false), (".", false), ("a/", false))
  size = each(1, 2, 200, 254, 255, 256, 257, 4_097)
  id = part.repeat(size).first_bytes(max(size, part.size))
  with_tool(() => {
    ran = run_on(older_roof, ["home,roof_age", "{id},3"])
    if is_allowed and size <= 255 {
      expect ran.exit_code == 0 and read_file("out/{id}/policy.txt") is not none
    } else {
      expect ran.exit_code == 2 and ran.stderr.starts_with("policies: homes.csv:2: ")
    }
  })
}

test "without the old inputs there is no notice" with scenarios {
  with_sample_files(() => {
    expect run_command("lib dry.csv out").exit_code == 0
    expect read_file("out/H1/changes.txt") is none
  })
}

test "asking for notices alters no policy, nor whether it's issued" with scenarios {
  old_inputs =
    each("--old-homes old.csv", "--old-library old", "--old-library old --old-homes old.csv")
  with_sample_files(() => {
    write_file("old/base.txt", base_text.replace("$200", "$100").replace("B-1: Home", "A: Old"))
    write_file("old.csv", "home,pool\nh2,no\nh1,no\nh3,maybe\n")
    write_file("homes.csv", "home,pool\nH1,yes\nH2,no\nH3,no\nH4,no\n")
    expect run_command("lib homes.csv plain").exit_code == 1
    ran = run_command("lib homes.csv out {old_inputs}")
    expect ran.exit_code == 1 and ran.stdout.ends_with("\n3 issued, 1 withheld\n")
    for home in ["H1", "H2", "H3", "H4"] {
      for name in ["policy", "limits", "trail", "withheld"] {
        expect read_file("out/{home}/{name}.txt") == read_file("plain/{home}/{name}.txt")
      }
    }

    expect read_file("out/H1/changes.txt") is none and read_file("out/H2/changes.txt") is not none
  })
}

test "a home that the old inputs withhold doesn't affect the exit code" with scenarios {
  with_sample_files(() => {
    expect run_command("--old-homes mixed.csv lib dry.csv out")
      == CommandResult { stdout: "H1 has no old policy\nH2 is not renewed\n1 issued, 0 withheld\n" }
  })
}

test "a mistake in the old inputs stops the run, and is said to be in them" with scenarios {
  (old_inputs, message) = each(
    ("--old-homes none.csv", "none.csv: no such file or folder"),
    ("--old-homes twice.csv", "twice.csv:3: the home 'h1' is already on line 2"),
    ("--old-library none", "none: no such file or folder"),
    ("--old-library bare", "bare: the library has no base wording"),
    ("--old-library roofs", "dry.csv:1: there is no column 'roof_age'"),
  )
  with_sample_files(() => {
    write_file("twice.csv", "home,pool\nH1,no\nh1,no\n")
    write_file("bare/facts", "fact pool: yes or no")
    write_file("roofs/base.txt", older_roof)
    expect_refused(run_command("lib dry.csv out {old_inputs}"), "old inputs: {message}")

    // The current inputs are read first.
    expect run_command("lib gone.csv out {old_inputs}")
      == CommandResult { exit_code: 2, stderr: "policies: gone.csv: no such file or folder\n" }
  })
}

test "neither an earlier run nor an input is written over" with scenarios {
  with_sample_files(() => {
    expect run_command("lib dry.csv out").exit_code == 0
    for out in ["out", "lib", "dry.csv"] {
      expect run_command("lib mixed.csv {out}") == CommandResult {
        exit_code: 3,
        stderr: "policies: {out} already exists: name a new or empty folder\n",
      }
    }

    expect read_file("out/H1/policy.txt") is not none and read_file("out/H1/withheld.txt") is none
  })
}

test "a folder that holds any file is left as it was" with scenarios {
  with_tool(() => {
    write_file("out/kept.txt", "Last year.\n")
    expect run_on(home_base, ["home", "h1"]) == CommandResult {
      exit_code: 3,
      stderr: "policies: out already exists: name a new or empty folder\n",
    }

    expect read_file("out/kept.txt") == "Last year.\n" and not has_folder("out/h1")
  })
}

test "whatever fails, the output is whole or isn't there" with scenarios {
  with_sample_files(() => check_all_or_nothing("lib dry.csv out"))
}

test "whatever fails, the output is whole or isn't there when a home is withheld" with scenarios {
  with_sample_files(() => check_all_or_nothing("lib mixed.csv out"))
}

test "whatever fails, the output is whole or isn't there when it has a notice" with scenarios {
  with_sample_files(
    () => check_all_or_nothing("lib dry.csv out --old-library lib --old-homes dry.csv")
  )
}

test "two runs into one folder never mix their policies" with scenarios {
  with_sample_files(() => check_concurrent("lib dry.csv out", "lib mixed.csv out", busy: ["busy"]))
}
