// The runs that are refused, and their messages.
import server/scenarios { run_command, write_file }
import ../encodings { with_crlf }
import ../main { on_machine }
import ./helpers { put, put_cut_down, put_monthly, put_tailored, refusal }
import ./texts { master }

// One draft, and two files that couldn't be one.
fn put_unusable() {
  write_file("all/cv", "Ann Lee")
  write_file("blank", "---\n")
  write_file("photo", "PNG\u{0}")
}

test "an example or a folder that can't be used is refused" with scenarios {
  on_machine(() => {
    put_unusable()
    expect run_command("nothing all") == refusal("\"./nothing\": no such file or folder")
    expect run_command("all/cv all nowhere") == refusal("\"nowhere\": no such file or folder")
    expect run_command("all/cv blank") == refusal("\"blank\": it isn't a folder")
    for name in ["blank", "photo"] {
      expect run_command("{name} all")
        == refusal("\"./{name}\": the example has to be plain text, with some words in it")
    }

    expect run_command("all/cv").exit_code == 2
    expect run_command("all/cv all -r 0").exit_code == 2
  })
}

test "one bad argument refuses the run, even among good drafts" with scenarios {
  on_machine(() => {
    aider = master + "First aider\n"
    put_monthly([master, aider])
    write_file("cv/blank.txt", "---\n\n")
    write_file("cv/sent.txt", with_crlf(aider))
    for (arguments, message) in [
      (
        "cv/blank.txt cv",
        "\"cv/blank.txt\": the example has to be plain text, with some words in it",
      ),
      ("cv/a cv backups", "\"backups\": no such file or folder"),
      ("--parent cv/b cv/a cv", "there's no --child for cv/b"),
      (
        "--tip cv/b --leave-out cv/sent.txt cv/a cv",
        "can't leave out cv/sent.txt: a correction makes cv/b a draft",
      ),
    ] {
      expect run_command(arguments) == refusal(message)
    }

    run = run_command("-r 101 cv/a cv")
    expect run.exit_code == 2 and run.stdout == "" and run.stderr.contains("resemblance")
  })
}

test "a correction's file is refused if it couldn't be the example" with scenarios {
  on_machine(() => {
    put_unusable()
    option = each("--tip", "--leave-out", "--parent all/cv --child", "--child all/cv --parent")
    for (name, problem) in [
      ("all/./résumé", "no such file or folder"),
      ("all", "it's a folder"),
      ("blank", "it has to be plain text, with some words in it"),
      ("photo", "it has to be plain text, with some words in it"),
    ] {
      expect run_command("all/cv all {option} {name}") == refusal("{name}: {problem}")
    }
  })
}

test "a saved report can't be named as a draft" with scenarios {
  on_machine(() => {
    put("cv/survey.txt", put_cut_down().replace("\n", each("\n", "\r\n")), "2023-01-10")
    role = each("", "cv/a --tip", "cv/a --parent cv/a --child", "cv/a --child cv/a --parent")
    expect run_command("{role} cv/survey.txt cv")
      == refusal("cv/survey.txt: it's a saved report, and not a draft")
  })
}

test "the example's text can't be left out, and nor can one that's named as a draft"
    with scenarios {
  on_machine(() => {
    put_tailored()
    expect run_command("--leave-out cv/backup.txt cv/master.txt cv")
      == refusal("can't leave out cv/backup.txt: it has the text of the example, cv/master.txt")
    option = each("--tip", "--parent cv/master.txt --child", "--child cv/master.txt --parent")
    expect run_command("--leave-out ./cv/bank.txt {option} cv/bank.txt cv/master.txt cv")
      == refusal("can't leave out ./cv/bank.txt: a correction makes cv/bank.txt a draft")
  })
}

test "links that can't all hold are refused, with the files at fault" with scenarios {
  on_machine(() => {
    put_tailored()
    (original, backup) = ("cv/master.txt", "cv/backup.txt")
    (bank, hospital) = ("cv/bank.txt", "cv/hospital.txt")
    for (options, message) in [
      (
        "--child {bank} --parent {original} --child {backup} --parent {bank}",
        "a draft can't be its own ancestor: {bank} from {original}, {backup} from {bank}",
      ),
      (
        "--child {bank} --parent {original} --child {backup} --parent {original}",
        "a draft can't be its own ancestor: {backup} from {original}",
      ),
      (
        "--child {hospital} --parent {original} --child {hospital} --parent {bank}",
        "a draft can't have two parents: {hospital} from {original}, {hospital} from {bank}",
      ),
      (
        "--child {bank} --parent {original} --child {hospital}",
        "there's no --parent for {hospital}",
      ),
      ("--parent {bank} --parent {hospital}", "there's no --child for {bank}, {hospital}"),
    ] {
      expect run_command("{options} {original} cv") == refusal(message)
    }
  })
}
