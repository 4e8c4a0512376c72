// These tests run the real main on a simulated machine.
import server/scenarios { CommandResult, run_command }

fn refusal(message: Str) -> CommandResult {
  CommandResult { exit_code: 2, stderr: "draft-tree: {message}\n" }
}

test "an example or a folder that can't be used is refused" with scenarios {
  files: List<(Str, [u8])> = [("all/cv", "Ann Lee"), ("blank", "---\n"), ("photo", "PNG\u{0}")]
  scenarios.run(main, autostart: false, files: files, () => {
    expect run_command("nothing all") == refusal("\"./nothing\": no such file or folder")
    expect run_command("all/cv all nowhere") == refusal("\"nowhere\": no such file or folder")
    expect run_command("all/cv blank") == refusal("\"blank\": it isn't a folder")
    for name in ["blank", "photo"] {
      expect run_command("{name} all")
        == refusal("\"./{name}\": the example has to be plain text, with some words in it")
    }

    expect run_command("all/cv").exit_code == 2
    expect run_command("all/cv all -r 0").exit_code == 2
  })
}
