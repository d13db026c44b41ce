// Exporting from the form. src/export.tests has what goes in the files.
import server/scenarios { read_file }
import ./machine { fill_disk, from_file, on_machine, open_form, shows }
import /test/keys { ctrl_e }

test "Ctrl-E writes both files, or says why it hasn't" with scenarios {
  on_machine(() => {
    process = open_form(from_file)
    expect shows(process, "hu:s{ctrl_e}", "record this first")
    expect shows(process, "\r{ctrl_e}", "Exported")
    expect read_file("anna/transcriptions.csv")?.contains(",1,house,huːs,huːs,volunteered") == true
    expect read_file("anna/correspondences.csv")?.contains(",uː,non-final,uː,1,") == true

    fill_disk()
    expect shows(process, ctrl_e, "The export failed")
  })
}
