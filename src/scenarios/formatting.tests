// What counts as the same line, however a draft is punctuated, bulleted or wrapped.
import server/scenarios { run_command }
import ../main { on_machine }
import ./helpers { edit_of, family_tree, put }
import ./texts { senior }

const no_change: (Text, Text) = ("only rearranged or reformatted", "None.\n")

test "a draft that was only rewrapped has lost nothing" with scenarios {
  on_machine(() => {
    rewrapped = each(senior.replace(", ", "\n"), senior.replace("\n", " "))
    (before, after) = each((senior, rewrapped[..]), (rewrapped[..], senior))
    put("cv/b", before, "2022-01-10")
    put("cv/c", after, "2023-01-10")
    expect family_tree() == [
      "b ○ #1  earliest  (2022-01-10)",
      "c ● #2  from #1, only rearranged or reformatted  (2023-01-10)",
    ]
    expect run_command("cv/c cv").stdout.ends_with("(in none of the tips)\nNone.\n")
  })
}

test "a line isn't lost if a tip only punctuates its words differently" with scenarios {
  on_machine(() => {
    (before, after) = each(
      ("Ph.D., York", "PhD, York"),
      ("Email marketing", "E-mail marketing"),
      ("Project manage\u{ad}ment", "Project management"),
      ("Project management", "Project manage-\nment"),
    )
    expect edit_of(before, after) == no_change
  })
}

test "a list isn't lost if a tip renumbers it or has other bullets" with scenarios {
  on_machine(() => {
    before = each("1. Python\n2. Tableau\n", "o\tPython\no\tTableau\n")
    expect edit_of(before, "1. Rust\n2. Python\n3. Tableau\n") == ("+1 -0 lines", "None.\n")
  })
}

test "a line isn't lost if a tip has it as a list, whatever its bullets" with scenarios {
  on_machine(() => {
    line = "Python, SQL, Excel, Tableau"
    list = each(
      "- Python\n- SQL\n- Excel\n- Tableau",
      "1. Python\n2. SQL\n3. Excel\n4. Tableau",
      "o Python\no SQL\no Excel\no Tableau",
    )
    expect edit_of(line, list) == no_change
    expect edit_of(list, line) == no_change
    expect edit_of(line, "1. Python\n2. SQL\n3. Tableau")
      == ("+0 -1 lines", "Last in #1, cv/a, line 7\n    {line}\n")
  })
}

test "lines that split a word with a hyphen aren't lost if a tip has it whole" with scenarios {
  on_machine(() => {
    expect edit_of("Ran manage-\nment courses\n", "Ran management courses\n") == no_change
  })
}

test "a line that was wrapped inside a word isn't lost if a tip has it whole" with scenarios {
  on_machine(() => {
    (wrapped, whole) = each(
      ("Ran the stock recon-\n\nciliation project", "Ran the stock reconciliation project"),
      ("RAN THE STOCK RECON-\nCILIATION PROJECT", "Ran the stock reconciliation project"),
      ("See linkedin.com/in/mayaoka\nfor", "See linkedin.com/in/mayaokafor"),
      ("물류 창고 이전 프로젝\n트를 이끌었습니다", "물류 창고 이전 프로젝트를 이끌었습니다"),
    )
    expect edit_of(wrapped, whole) == no_change
    expect edit_of(whole, wrapped) == no_change
  })
}

test "part of a word is lost if the next line doesn't supply the rest" with scenarios {
  on_machine(() => {
    expect edit_of("Java\nFirst aider", "JavaScript\nFirst aider")
      == ("+1 -1 lines", "Last in #1, cv/a, line 7\n    Java\n")
  })
}

test "a figure that grew is an earlier wording, and one that's only followed isn't" with scenarios {
  on_machine(() => {
    (was, now) =
      each(("Raised £250", "Raised £250,000"), ("5 years of Python", "2.5 years of Python"))
    (difference, passages) = edit_of(was, now)
    expect difference == "+1 -1 lines"
    expect passages == """
      Only the earlier wordings below.

      EARLIER WORDINGS (a tip says nearly the same)
      Last in #1, cv/a, line 7
          was: {was}
          now: {now}

      """
    expect edit_of("Raised £250", "Raised £250, then £900") == ("+1 -0 lines", "None.\n")
  })
}

test "a figure that either draft wrapped hasn't changed" with scenarios {
  on_machine(() => {
    wrapped = each("Raised £250,\n000 in all", "Raised £250\n\n,000 in all")
    expect edit_of(wrapped, "Raised £250,000 in all") == no_change
    expect edit_of("Raised £250,000 in all", wrapped) == no_change
  })
}
