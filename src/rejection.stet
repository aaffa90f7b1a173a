// Why a request was refused. The client is sent `ERR` and the case's name, and nothing changes.
pub type Rejection =
  | unknown_command
  | bad_token
  | try_later
  | hello_first
  | bad_arguments
  | already_signed_in
  | not_allowed
  | no_such_person
  | not_an_apprentice
  | no_session
  | no_such_supervisor
  | stop_first
  | signed
  | unsettled
  | late
