import server/scenarios
import ./help_desk { add_term, with_desk }

test "a removed file's secret can be released, once it has no listed term" with scenarios {
  with_desk(desk => {
    (command, log) =
      (desk.attach(`["mysql","--password","falcon22"]`), desk.attach("tried falcon22"))
    expect desk.employee.delete(command).status() == 204
    expect desk.copy_of(log) == "tried [SECRET-1]"
    term = add_term(desk.officer, "falcon").text_at("id")
    expect desk.release("SECRET-1") == 409
    expect desk.officer.delete("/terms/{term}").status() == 204
    expect desk.release("SECRET-1") == 201
    expect desk.copy_of(log) == "tried falcon22"
  })
}
