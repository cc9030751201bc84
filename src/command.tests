// Runs the real main on a simulated machine, for the tests of other modules.
import server/scenarios { CommandResult, run_command, write_file }
import ./example
import ./filling
import ./main

// The folder g has the example's tables and these templates, and d.csv has the data. Each of
// `added` is the name of a table, and rows for the end of it.
pub fn with_files(templates: Str, data: Str, scene: fn(), added: [(Str, Str)] = []) {
  scenarios.run(main.main, autostart: false, files: [("d.csv", data)], () => {
    for (name, _) in example.files { write_file("g/{name}", example.file_with_rows(name, added)) }
    write_file("g/templates.txt", templates)
    scene()
  })
}

// Runs the command once on those files.
pub fn run_on(templates: Str, data: Str, check: fn(CommandResult), added: [(Str, Str)] = []) {
  with_files(templates, data, () => check(run_command("g d.csv")), added)
}

// A template whose one field is x.
pub fn template(name: Str, kind: Str, welsh: Str, english: Str) -> Text {
  "[{name}]\nx = {kind}\n" + filling.paragraph(welsh, english)
}

// The lines that have words in them, without their padding.
pub fn printed(ran: CommandResult) -> List<Text> {
  ran.stdout.lines()
    .filter(line => line.has('|'))
    .map(line => line.words().list().join(" "))
    .filter(line => line != "|")
}
