const readme: [u8] = embed "../README.md"

// Whether README.md has this program, as an importer would write it, and then what it printed.
pub fn is_shown(source: [u8], printed: [u8]) -> Bool {
  code = source.utf8_lossy().replace("import typeahead", "import you/typeahead")
  readme.contains("```stet\n{code}```\n```text\n{printed.utf8_lossy()}```\n")
}
