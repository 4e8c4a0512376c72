test "a text is a saved report only if it has both the first line and the heading" {
  found = "Found 1,000 drafts in 1,200 files, after searching 1 file."
  expect is_saved("{found}\n{each("\n", "My notes\n")}FAMILY TREE\n")
  expect not is_saved(
    each(
      "{found}\nAnn Lee\n",
      "{found}\nBuilt a FAMILY TREE tool\n",
      "Ann Lee\n{found}\n\nFAMILY TREE\n",
      "Found 40 lost heirs\n\nFAMILY TREE\n",
      "Found old drafts in my files, after searching many files.\n\nFAMILY TREE\n",
    )
  )
}
