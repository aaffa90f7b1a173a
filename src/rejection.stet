// Why a request was refused. The client is sent `ERR` and the case's name, and nothing changes.
pub table Rejection  | ends_connection: Bool {
  // The client may be speaking another protocol, so its later lines mustn't run as commands.
  unknown_command    | true
  bad_token          | true
  try_later          | true
  hello_first        | true
  bad_arguments      | false
  already_signed_in  | false
  not_allowed        | false
  no_such_person     | false
  not_an_apprentice  | false
  no_session         | false
  no_such_supervisor | false
  stop_first         | false
  signed             | false
  unsettled          | false
  late               | false
}
